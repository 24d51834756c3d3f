// Uploading and downloading the photos, voice clips and reference files that tasks need.
import codec
import error
import json { Json }
import settings
import sha256 { Sha256 }
import system
import server/attachments { File }
import server/blobs
import server/http { Request, SignedIn }
import server/saved_state { Tx }
import server/verbs { Verbs }
import ./access
import ./headroom
import ./policy { Policy, default_file_quota }
import ./state { State, database }
import ./units { max_file_bytes }

pub fn add_routes(edit router: http.Router<Text>) {
  router.stream("GET /files/:sha256", download)
  router.with(http.Options { max_body: max_file_bytes, stream_body: true }, group => {
    group.write_stream("POST /files", upload)
  })
}

// `save` enforces the quota. The store's own also limits a member's unfinished uploads, so it's
// kept high enough that those sent together under a small quota aren't refused as busy.
pub fn store_limits(policy: Policy) -> attachments.Options {
  bytes = Size.of(max(policy.file_quota, default_file_quota)) else system.no_limit
  attachments.Options { max_bytes_per_owner: bytes, max_files_per_owner: 100_000 }
}

data Uploaded is Json { sha256: Text, bytes: Int }

fn describe(file: File) -> Uploaded { Uploaded { sha256: file.sha256, bytes: file.blob.size } }

// A whole copy is kept, since a phone may be partway through downloading it, and can't resume from
// another. Any other is replaced. `attachments.receive` has no place to check which it is.
fn upload(caller: SignedIn<Text>, edit out: http.Stream, request: Request) {
  access.check_has_deposit(database.state(), caller.id)
  headroom.measure().check()
  check_body_is_the_file(request)

  var hash = Sha256.new(), kept: File? = none
  uploaded = attachments.create(
    caller,
    caller.id,
    database.upload_folder(),
    max_file_bytes,
    () => {
      if out.next_chunk(request) is some(chunk) {
        hash.add(chunk)
        return chunk
      }

      kept = whole_copy(caller.id, codec.hex(hash.digest()))
      if kept is not none { fail error.conflict("It's already stored.") }  // to drop the new copy
      none
    },
    database,
    (state, tx, file) => {
      save(edit state, tx, file)
      describe(file)
    },
  ) catch e {
    describe(kept else fail e)
  }

  out.send(http.json_of(201, uploaded))
}

fn check_body_is_the_file(request: Request) {
  is_complete = (request.header("upload-complete") else "?1") == "?1"
    and (request.header("upload-incomplete") else "?0") == "?0"
  if request.header("content-range") is not none or not is_complete {
    fail error.bad_request("partial uploads aren't supported")
  }

  encoding = (request.header("content-encoding") else "").lower_ascii()
  if encoding is not "" | "identity" or request.media_type() == "multipart/form-data" {
    fail error.new(415, "send the unencoded file as the whole body", code: "bad_type")
  }
}

// A repair takes no more of the quota, so it's allowed even if that has been lowered.
fn save(edit state: State, tx: Tx, file: File) {
  key: (Text, Text) = (tx.user_id, file.sha256)
  if state.files.get(key) is some(was) {
    is_same = was.sha256 == file.sha256 and was.blob.size == file.blob.size
    if not is_same { panic("files with the same hash have the same bytes") }
  } else {
    quota = settings.Given<Policy>.get().file_quota
    access.check_file_quota(tx.files.bytes_used_by(tx.user_id), file.blob.size, quota)
  }

  state.files.put(key, file)
}

fn whole_copy(owner: Str, hash: Str) -> File? {
  file = try database.state().files.get((owner, hash))
  if is_whole(file) { file } else { none }
}

// Reads the file as a download would, which checks each piece of it.
fn is_whole(file: File) -> Bool {
  blobs.read(database.upload_folder(), file.blob, 0, file.blob.size, _ => {}) catch _ {
    return false
  }

  true
}

fn download(caller: SignedIn<Text>, edit out: http.Stream, sha256: Str, request: Request) {
  copies = database.read(request, state => access.copies(state, caller.id, sha256))

  // One requester's damaged copy mustn't hide another's. Checking the last would change nothing.
  last = error.found(copies.last())
  file = copies[..copies.size - 1].first_where(is_whole) else last
  attachments.send(
    request,
    database.upload_folder(),
    file,
    "application/octet-stream",
    "file",
    edit out,
  )
}
