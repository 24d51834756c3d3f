// Uploading and downloading the photos, voice clips and reference files that tasks need.
import error
import json { Json }
import settings
import system
import server/attachments { File }
import server/http { Request, SignedIn }
import server/saved_state { Tx }
import server/verbs { Verbs }
import ./access
import ./headroom
import ./incoming
import ./policy { Policy, default_file_quota }
import ./quotas
import ./spares
import ./state { State, database }
import ./units { max_file_bytes }

pub fn add_routes(edit router: http.Router<Text>) {
  // Checking the largest spare can take longer than the usual limit, but it lets others run.
  router.with(http.Options { cpu: 10s }, group => group.stream("GET /files/:sha256", download))
  router.with(http.Options { max_body: max_file_bytes, stream_body: true }, group => {
    group.write_stream("POST /files", upload)
  })
}

// `save` enforces the quota. The store's own also limits a member's unfinished uploads, so it's
// kept high enough that those sent together under a small quota aren't refused as busy.
pub fn store_limits(policy: Policy) -> attachments.Options {
  bytes = Size.of(max(policy.file_quota, default_file_quota)) else system.no_limit
  attachments.Options { max_bytes_per_owner: bytes, max_files_per_owner: 100_000 }
}

data Uploaded is Json { sha256: Text, bytes: Int }

// The copy that's stored may be damaged, so an upload replaces it. The spare is kept first, so that
// a download always has one or the other to resume from.
fn upload(caller: SignedIn<Text>, edit out: http.Stream, request: Request) {
  access.check_has_deposit(database.state(), caller.id)
  headroom.measure().check()
  check_body_is_the_file(request)
  file = incoming.receive(
    caller,
    request,
    edit out,
    before_saving: body => spares.keep_if_stored(caller.id, body.sha256(), body.path),
    save: (state, tx, new) => save(edit state, tx, new),
  )

  out.send(http.json_of(201, Uploaded { sha256: file.sha256, bytes: file.blob.size }))
}

fn check_body_is_the_file(request: Request) {
  is_complete = (request.header("upload-complete") else "?1") == "?1"
    and (request.header("upload-incomplete") else "?0") == "?0"
  if request.header("content-range") is not none or not is_complete {
    fail error.bad_request("partial uploads aren't supported")
  }

  encoding = (request.header("content-encoding") else "").lower_ascii()
  if encoding is not "" | "identity" or request.media_type() == "multipart/form-data" {
    fail error.new(415, "send the unencoded file as the whole body", code: "bad_type")
  }
}

// Replacing a copy takes no more of the quota, so it's allowed even if that has been lowered.
fn save(edit state: State, tx: Tx, file: File) -> File {
  key: (Text, Text) = (tx.user_id, file.sha256)
  if state.files.get(key) is some(was) {
    is_same = was.sha256 == file.sha256 and was.blob.size == file.blob.size
    if not is_same { panic("files with the same hash have the same bytes") }
  } else {
    quota = settings.Given<Policy>.get().file_quota
    quotas.check_files(tx.files.bytes_used_by(tx.user_id), file.blob.size, quota)
  }

  state.files.put(key, file)
  file
}

// Sends the first whole spare among the copies that the caller may have, or else the first copy.
fn download(caller: SignedIn<Text>, edit out: http.Stream, sha256: Str, request: Request) {
  copies = database.read(request, state => access.file_copies(state, caller.id, sha256))
  (_, first) = error.found(copies.first())
  for (owner, _) in copies {
    if spares.open_whole(owner, sha256) is some(spare) {
      return spares.send(request, spare, sha256, edit out)
    }
  }

  attachments.send(
    request,
    database.upload_folder(),
    first,
    "application/octet-stream",
    "file",
    edit out,
  )
}
