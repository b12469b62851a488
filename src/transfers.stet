// A device's routes for the bytes of files, which are named by their checksums.
import error
import settings
import server/attachments
import server/http { Request, SignedIn }
import server/rules
import server/slots
import server/verbs { Verbs }
import ./access
import ./listings { Checksum, max_file_bytes }
import ./quotas { Quotas }
import ./state { database }
import ./sync

pub fn add_routes(edit router: http.Router<Text>) {
  router.with(http.Options { max_body: max_file_bytes, stream_body: true }, group => {
    group.write_stream("PUT /content/:sha256", upload)
  })

  router.stream("GET /content/:sha256", download)
}

fn upload(caller: SignedIn<Text>, edit out: http.Stream, request: Request, sha256: Checksum) {
  (owner, size) = database.read(request, state => {
    writer = access.writer(state, caller.id)
    (state.folder(writer.device.folder).owner, sync.wanted_size(state, writer, sha256))
  })

  // Where the length is known, this comes before any refusal for lack of room.
  if request.header("content-length")?.to_int() is some(length) and length > size {
    fail sync.wrong_content()
  }

  // The wait is for an upload that has just been answered, and is about to give its room back.
  room = sync.room_for_arrivals(size, settings.Given<Quotas>.get())
  slots.run_when_free_by_size("uploads of {owner}", size, room, 1s, () => {
    receive(caller, edit out, request, sha256, size)
  }) else fail error.unavailable("this owner has too many bytes arriving at once")
}

fn receive(
  caller: SignedIn<Text>,
  edit out: http.Stream,
  request: Request,
  sha256: Checksum,
  size: Int,
) {
  attachments.receive(
    request,
    rules.caller(caller).ignore_idempotency_key(),
    database.upload_folder(),
    size,
    edit out,
    database,
    (state, _) => state.folder(access.writer(state, caller.id).device.folder).owner,
    (state, tx, bytes) => {
      writer = access.writer(state, tx.user_id)
      owner = state.folder(writer.device.folder).owner
      used = tx.files.bytes_used_by(owner) - state.history.bytes_on_disk(owner)
      sync.keep_upload(edit state, writer, sha256, bytes, used, settings.Given<Quotas>.get())
      http.empty(204)
    },
  ) catch error.Error { status: 413, .. } {
    // The library stops reading once the body is past the listed size.
    fail sync.wrong_content()
  }
}

fn download(caller: SignedIn<Text>, edit out: http.Stream, request: Request, sha256: Checksum) {
  bytes = database.read(request, state => {
    sync.bytes_to_send(state, access.device(state, caller.id), sha256)
  })

  send(request, bytes, edit out)
}

// Replies with a file's bytes, to a device or to an owner.
pub fn send(request: Request, bytes: attachments.File, edit out: http.Stream) {
  folder = database.upload_folder()
  attachments.send(request, folder, bytes, "application/octet-stream", bytes.sha256, edit out)
}
