// Takes in an upload's body. The store doesn't let its own copy be read, so every body is written
// to a temporary file too, in case it turns out to be needed as a spare.
import codec
import error
import file_changes
import io
import sha256 { Sha256 }
import server/attachments { File }
import server/http { Request, SignedIn }
import server/saved_state { EditWith }
import ./spares
import ./state { State, database }
import ./units { max_file_bytes }

// The body so far.
pub type Body { pub readonly path: Path, file: io.File, hash: Sha256 = Sha256.new() }

// It's in the spares' folder, so that it can become one by being renamed.
fn Body.new() -> Body {
  io.make_folders(spares.folder(), durable: false)
  (name, file) = file_changes.create_temp(spares.folder())
  Body { path: "{spares.folder()}/{name}", file }
}

fn Body.add(edit self, bytes: [u8]) {
  @hash.add(bytes)
  @file.add(bytes) catch e { fail e.no_effect_error() }
}

pub fn Body.sha256(self) -> Text { codec.hex(@hash.digest()) }

// Reads the whole body, calls `before_saving` with its temporary file, and then runs `save` as a
// change. It can't use `attachments.receive`, which doesn't share the body.
pub fn receive(
  caller: SignedIn<Text>,
  request: Request,
  edit out: http.Stream,
  before_saving: fn(Body) fails error.Error,
  save: EditWith<State, File, File>,
) -> File {
  var body = Body()
  file = attachments.create(caller, caller.id, database.upload_folder(), max_file_bytes, () => {
    // The store saves as soon as it's told that the body has ended.
    chunk = out.next_chunk(request)
    if chunk is some(bytes) { body.add(bytes) } else { before_saving(body) }
    chunk
  }, database, save) catch e {
    as_cleanup(() => io.remove(body.path, durable: false))
    fail e
  }

  io.remove(body.path, durable: false)
  file
}

// Removes what a crash left of unfinished uploads.
pub fn remove_leftovers() {
  _ = file_changes.remove_temps(spares.folder()) catch io.Error { reason: :missing, .. } { 0 }
}
