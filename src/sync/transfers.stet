// The bytes that a device uploads and downloads.
part of sync

// Bytes that arrived for the previous plan are kept if this one needs them too. It doesn't if
// they've been stored since, and they'd then count twice against the quota.
fn expect_uploads(edit state: State, device: Enrolled, steps: [Step]) {
  claim only_expects(old state, state, device.id)

  var wanted = Map<Text, Content>()
  for step in steps {
    if step is :upload(upload) {
      wanted[upload.sha256] = Content { size: upload.size, sha256: upload.sha256 }
    }
  }

  for (key, upload) in state.uploads.all().under(device.id).to_list() {
    is_spare = upload.bytes is not none and state.stored_bytes(device.folder, key.1) is not none
    if is_spare or wanted.get(key.1) != upload.content { state.uploads.remove(key) }
  }

  for sha256, content in wanted {
    if not state.uploads.has((device.id, sha256)) {
      state.uploads.insert((device.id, sha256), Upload { content, bytes: none })
    }
  }
}

// Fails unless the device's plan is to upload this content.
pub fn wanted_size(state: State, writer: Writer, sha256: Str) -> Int {
  upload = state.uploads.get((writer.device.id, sha256))
    else fail error.new(404, "This device's plan has no such upload.", code: "not_wanted")
  upload.content.size
}

pub fn wrong_content() -> error.Error {
  error.new(422, "These aren't the bytes that were listed.", code: "wrong_content")
}

// `used` is the owner's stored bytes and all of their earlier uploads.
pub fn keep_upload(
  edit state: State,
  writer: Writer,
  sha256: Str,
  bytes: attachments.File,
  used: Size,
  limits: Quotas,
) {
  if bytes.blob.size != wanted_size(state, writer, sha256) or bytes.sha256 != sha256 {
    fail wrong_content()
  }

  // Bytes that are sent again take the place of the first ones.
  key = (writer.device.id, sha256)
  if state.uploads.get(key)?.bytes is none {
    check_upload(state, writer.device, bytes.blob.size, used, limits)
  }

  state.uploads.put(key, Upload { content: content_of(bytes), bytes })
}

// Content is gone once no stored file has it, so a 404 means that the device's plan is out of date.
pub fn bytes_to_send(state: State, device: Enrolled, sha256: Str) -> attachments.File {
  claim succeeds == any path: Text { state.bytes_at(device.folder, path)?.sha256 == sha256 }
  claim if succeeds { result.sha256 == sha256 }

  error.found(state.stored_bytes(device.folder, sha256))
}
