// A device's routes for the bytes of files, which are named by their checksums.
import settings
import server/attachments
import server/http { Request, SignedIn }
import server/rules
import server/verbs { Verbs }
import ./access
import ./listings { Checksum, max_file_bytes }
import ./quotas { Quotas }
import ./state { database }
import ./sync

pub fn add_routes(edit router: http.Router<Text>) {
  router.with(http.Options { max_body: max_file_bytes, stream_body: true }, group => {
    group.write_stream("PUT /content/:sha256", upload)
  })

  router.stream("GET /content/:sha256", download)
}

fn upload(caller: SignedIn<Text>, edit out: http.Stream, request: Request, sha256: Checksum) {
  size = database.read(request, state => {
    sync.wanted_size(state, access.writer(state, caller.id), sha256)
  })

  attachments.receive(
    request,
    rules.caller(caller).ignore_idempotency_key(),
    database.upload_folder(),
    size,
    edit out,
    database,
    (state, _) => state.folder(access.writer(state, caller.id).device.folder).owner,
    (state, tx, bytes) => {
      writer = access.writer(state, tx.user_id)
      used = tx.files.bytes_used_by(state.folder(writer.device.folder).owner)
      sync.keep_upload(edit state, writer, sha256, bytes, used, settings.Given<Quotas>.get())
      http.empty(204)
    },
  )
}

fn download(caller: SignedIn<Text>, edit out: http.Stream, request: Request, sha256: Checksum) {
  bytes = database.read(request, state => {
    sync.bytes_to_send(state, access.device(state, caller.id), sha256)
  })

  folder = database.upload_folder()
  attachments.send(request, folder, bytes, "application/octet-stream", sha256, edit out)
}
