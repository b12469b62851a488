// What's remembered of each folder's commits. Commit N made the folder's version N.
import server/attachments
import server/store
import ./listings { Change, Content }

// The paths that a commit touched.
pub data Counts { added: Size, changed: Size, deleted: Size }

pub fn counts_of(changes: [Change]) -> Counts {
  Counts {
    added: changes.count(change => change.before is none),
    changed: changes.count(change => change.before is not none and change.after is not none),
    deleted: changes.count(change => change.after is none),
  }
}

// `by` is the device's name, or none for a restore.
pub data Commit { at: Moment, by: Text?, counts: Counts }

// What was at a path just before a commit touched it.
pub data Replaced { content: Content? }

// Content that its folder no longer stores. Commit `version` took it out, and no later version has
// it, so it's needed for just as long as that commit is remembered.
pub data Kept { owner: Text, version: Int, bytes: attachments.File }
pub data KeptIndexes { owner: store.Index<Text> }

pub KeptIndexes is store.Indexes<(Text, Text), Kept> {
  fn add_keys(edit self, _key: (Text, Text), kept: Kept) {
    @owner.add_amount(kept.owner, kept.bytes.blob.size)
  }
}

// A folder remembers its commits after `oldest`, so it offers every version from that one on.
pub data Span { oldest: Int }

pub type History {
  // By folder id. A folder that remembers no commit has none.
  pub readonly spans: store.Table<Text, Span> = store.Table(),

  // By folder id and version.
  pub readonly commits: store.Table<(Text, Int), Commit> = store.Table(),

  // By folder id, path and the commit's version.
  pub readonly replaced: store.Table<(Text, Text, Int), Replaced> = store.Table(),

  // By folder id and checksum.
  pub readonly kept: store.Table<(Text, Text), Kept, store.InMemory, KeptIndexes> = store.Table(),
}

pub History is store.Tables

pub fn History.new() -> History { History {} }

// The bytes that are only on the disk for the owner's history, even if they're about to be swept
// away.
pub fn History.bytes_on_disk(self, owner: Str) -> Size { @kept.sum_by(it => it.owner, owner) }

pub data NewCommit { folder: Text, at: Moment, by: Text? }

// `leaving` is the content that the folder stored before the commit, and doesn't after it.
pub fn History.record(
  edit self,
  new: NewCommit,
  owner: Str,
  version: Int,
  changes: [Change],
  leaving: [attachments.File],
) {
  NewCommit { folder, at, by } = new
  @commits.put((folder, version), Commit { at, by, counts: counts_of(changes) })
  for change in changes {
    @replaced.put((folder, change.path, version), Replaced { content: change.before })
    if change.after is some(content) { @kept.remove((folder, content.sha256)) }
  }

  for bytes in leaving {
    @kept.put((folder, bytes.sha256), Kept { owner, version, bytes })
  }

  if not @spans.has(folder) { @spans.put(folder, Span { oldest: version - 1 }) }
}

// Forgets all of the folder's commits. Their rows stay until they're swept away.
pub fn History.forget_all(edit self, folder: Str) { @spans.remove(folder) }

// Removes some of a removed folder's rows, and returns how many.
pub fn History.sweep(edit self, folder: Str, limit: Int) -> Int {
  @commits.remove_range(:under(folder), limit).size
    + @replaced.remove_range(:under(folder), limit).size
    + @kept.remove_range(:under(folder), limit).size
}

pub fn History.is_unchanged_since(self, before: History) -> Bool {
  // A new table won't compile until it's listed here.
  History { spans, commits, replaced, kept } = self
  spans.all_changes(before.spans, (_, _, _) => false)
    and commits.all_changes(before.commits, (_, _, _) => false)
    and replaced.all_changes(before.replaced, (_, _, _) => false)
    and kept.all_changes(before.kept, (_, _, _) => false)
}
