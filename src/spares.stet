// A plain, second copy of each file that has been uploaded again.
//
// The store can't be asked whether its copy is whole, so an upload always replaces that. But it
// resumes a download only from the copy that began it. So from then on the file is sent from its
// spare, which can resume any download of it.
import codec
import error
import io
import sha256 { Sha256 }
import tasks
import server/http { Request }
import ./state { database }

pub fn folder() -> Path { "{database.upload_folder().path}/spares" }

fn path_of(owner: Str, hash: Str) -> Path { "{folder()}/{owner}-{hash}" }

// Makes the file at `upload` a spare, if its owner has stored one with this hash before.
pub fn keep_if_stored(owner: Str, hash: Str, upload: Path) {
  if database.state().files.has((owner, hash)) {
    io.rename(upload, path_of(owner, hash)) catch e { fail e.no_effect_error() }
  }
}

// Returns none if there's no spare, or it's damaged or can't be read. The store has the file too.
pub fn open_whole(owner: Str, hash: Str) -> io.File? {
  file = io.open(path_of(owner, hash)) catch _ { return none }
  var found = Sha256.new()
  file.read_with(bytes => {
    found.add(bytes)
    if not tasks.yield_now() { fail error.unavailable("the download was canceled") }
  }) catch _ {
    return none
  }

  if codec.hex(found.digest()) == hash { file } else { none }
}

// The bytes under a hash never change, so a download may resume under whichever tag it began with.
pub fn send(request: Request, spare: io.File, hash: Str, edit out: http.Stream) {
  sent = request.header("if-range") else request.header("if-match")
  tag = if sent is some(earlier) and is_a_tag(earlier) { copy earlier } else { "\"{hash}\"" }
  head = http.user_file_download("application/octet-stream", "file", []).header("etag", tag)
  out.send_file(request, spare, head)
}

// Both the store's tags and those of spares are hex digits in quotes.
fn is_a_tag(text: Str) -> Bool {
  text.strip_prefix("\"")?.strip_suffix("\"") is some(digits) and codec.from_hex(digits) is not none
}
