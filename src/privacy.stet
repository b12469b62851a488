// Proves that a folder's existence and its files can't be learned from a refusal. Each function
// asks, changes what's hidden, and asks again. Nothing runs them.
import server/attachments
import ./access
import ./state { State, StoredFile }
import ./sync

type Outcome<T, E> = replied(T) | refused(E)

fn outcome<T, E>(ask: fn() -> T fails E) -> Outcome<T, E> {
  :replied(ask() catch refusal { return :refused(refusal) })
}

// Someone else's folder looks just like one that doesn't exist.
pub fn hides_folder(edit state: State, user_id: Str, asked: Str, hidden: Str) -> ProofOnly<Bool>
    fails nothing {
  claim result

  if state.folders.get(hidden)?.owner == user_id { return proof_only(true) }
  before = outcome(() => access.own_folder(state, user_id, asked))
  state.folders.remove(hidden)
  after = outcome(() => access.own_folder(state, user_id, asked))
  proof_only(identical(before, after))
}

// A file in another folder makes no difference to what a device can download, or to the stored
// files that its plan is made from.
pub fn hides_file(
  edit state: State,
  user_id: Str,
  sha256: Str,
  hidden: (Text, Text),
  bytes: attachments.File,
) -> ProofOnly<Bool> fails nothing {
  claim result

  device = access.device(state, user_id) catch _ { return proof_only(true) }
  if hidden.0 == device.folder { return proof_only(true) }
  listed = state.stored_listing(device.folder)
  before = outcome(() => copy sync.bytes_to_send(state, device, sha256).sha256)
  state.files.put(hidden, StoredFile { bytes })
  after = outcome(() => copy sync.bytes_to_send(state, device, sha256).sha256)
  is_listed_alike = state.stored_listing(device.folder) == listed
  proof_only(identical(before, after) and is_listed_alike)
}
