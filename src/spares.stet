// A plain, second copy of each file that has been uploaded again.
//
// The store can't be asked whether its copy is whole, so an upload always replaces that. But it
// resumes a download only from the copy that began it. So from then on the file is sent from its
// spare, which can resume any download of it.
import codec
import error
import file_changes
import io
import sha256 { Sha256 }
import tasks
import server/http { Request }
import ./state { database }

fn folder() -> Path { "{database.upload_folder().path}/spares" }

fn path_of(owner: Str, hash: Str) -> Path { "{folder()}/{owner}-{hash}" }

// An upload's bytes so far, which are dropped unless they're kept as a spare.
pub type Incoming { path: Path, file: io.File, hash: Sha256 = Sha256.new() }

pub fn Incoming.add(edit self, bytes: [u8]) {
  @hash.add(bytes)
  @file.add(bytes) catch e { fail e.no_effect_error() }
}

// Call this before the store's copy is replaced, so that a download always has one to resume from.
pub fn Incoming.keep_if_stored(self, owner: Str) {
  hash = codec.hex(@hash.digest())
  if database.state().files.has((owner, hash)) {
    io.rename(@path, path_of(owner, hash)) catch e { fail e.no_effect_error() }
  }
}

pub fn with_incoming<T: Owned>(receive: fn(edit Incoming) -> T fails error.Error) -> T {
  io.make_folders(folder(), durable: false)
  (name, file) = file_changes.create_temp(folder())
  var incoming = Incoming { path: "{folder()}/{name}", file }
  received = receive(edit incoming) catch e {
    as_cleanup(() => io.remove(incoming.path, durable: false))
    fail e
  }

  io.remove(incoming.path, durable: false)
  received
}

// Removes what a crash left of unfinished uploads.
pub fn remove_incoming() {
  _ = file_changes.remove_temps(folder()) catch io.Error { reason: :missing, .. } { 0 }
}

// Returns none if there's no spare, or it's damaged or can't be read. The store has the file too.
pub fn open_whole(owner: Str, hash: Str) -> io.File? {
  file = io.open(path_of(owner, hash)) catch _ { return none }
  var found = Sha256.new()
  file.read_with(bytes => {
    found.add(bytes)
    if not tasks.yield_now() { fail error.unavailable("the download was canceled") }
  }) catch _ {
    return none
  }

  if codec.hex(found.digest()) == hash { file } else { none }
}

// The bytes under a hash never change, so a download may resume under whichever tag it began with.
pub fn send(request: Request, spare: io.File, hash: Str, edit out: http.Stream) {
  sent = request.header("if-range") else request.header("if-match")
  tag = if sent is some(earlier) and is_a_tag(earlier) { copy earlier } else { "\"{hash}\"" }
  head = http.user_file_download("application/octet-stream", "file", []).header("etag", tag)
  out.send_file(request, spare, head)
}

// Both the store's tags and those of spares are hex digits in quotes.
fn is_a_tag(text: Str) -> Bool {
  text.strip_prefix("\"")?.strip_suffix("\"") is some(digits) and codec.from_hex(digits) is not none
}
