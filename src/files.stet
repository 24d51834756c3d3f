// Uploading and downloading the photos, voice clips and reference files that tasks need.
import json { Json }
import server/attachments
import server/http { Request, SignedIn }
import server/verbs { Verbs }
import ./access
import ./headroom
import ./state { database }
import ./units { max_file_bytes }

pub fn add_routes(edit router: http.Router<Text>) {
  router.stream("GET /files/:sha256", download)
  router.with(http.Options { max_body: max_file_bytes, stream_body: true }, group => {
    group.write_stream("POST /files", upload)
  })
}

data Uploaded is Json { sha256: Text, bytes: Int }

fn upload(caller: SignedIn<Text>, edit out: http.Stream, request: Request) {
  memory = headroom.measure()
  attachments.receive(
    request,
    headroom.without_key(caller),
    database.upload_folder(),
    max_file_bytes,
    edit out,
    database,
    (state, tx) => {
      access.check_has_deposit(state, tx.user_id)
      memory.check()
      tx.user_id
    },
    (state, tx, file) => {
      // Keep the first copy of a file, since a phone may be partway through downloading it.
      key: (Text, Text) = (tx.user_id, file.sha256)
      if not state.files.has(key) { state.files.insert(key, file) }
      http.json_of(201, Uploaded { sha256: file.sha256, bytes: file.blob.size })
    },
  )
}

fn download(caller: SignedIn<Text>, edit out: http.Stream, sha256: Str, request: Request) {
  file = database.read(request, state => access.file(state, caller.id, sha256))
  attachments.send(
    request,
    database.upload_folder(),
    file,
    "application/octet-stream",
    "file",
    edit out,
  )
}
