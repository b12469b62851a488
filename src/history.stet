// What's remembered of each folder's commits. Commit N made the folder's version N.
//
// A commit is forgotten by moving its folder's span past it. It can have too many rows for one
// change, so they're swept away afterward, and readers have to go by the span.
import server/attachments
import server/store
import ./listings { Change, Content, touches }
import ./quotas { Quotas }

// The paths that a commit touched.
pub data Counts { added: Size, changed: Size, deleted: Size }

pub fn counts_of(changes: [Change]) -> Counts {
  Counts {
    added: changes.count(change => change.before is none),
    changed: changes.count(change => change.before is not none and change.after is not none),
    deleted: changes.count(change => change.after is none),
  }
}

// `by` is the device's name, or none for a restore. `order` is its place among all commits, since
// the clock can tie or go back, and `paths` is what it counts toward the limit.
pub data Commit { at: Moment, by: Text?, counts: Counts, order: Int, paths: Size }

// What was at a path just before a commit touched it.
pub data Replaced { content: Content? }
pub data ReplacedIndexes { commit: store.Index<(Text, Int)> }

pub ReplacedIndexes is store.Indexes<(Text, Text, Int), Replaced> {
  fn add_keys(edit self, key: (Text, Text, Int), _row: Replaced) { @commit.add((key.0, key.2)) }
}

// Content that its folder no longer stores. Commit `version` took it out, and no later version has
// it, so it's needed for just as long as that commit is remembered.
pub data Kept { owner: Text, version: Int, bytes: attachments.File }
pub data KeptIndexes { owner: store.Index<Text>, commit: store.Index<(Text, Int)> }

pub KeptIndexes is store.Indexes<(Text, Text), Kept> {
  fn add_keys(edit self, key: (Text, Text), kept: Kept) {
    @owner.add_amount(kept.owner, kept.bytes.blob.size)
    @commit.add_amount((key.0, kept.version), kept.bytes.blob.size)
  }
}

// A folder remembers its commits after `oldest`, so it offers every version from that one on.
// `order` is that of the first of them, and `paths` and `bytes` are their totals.
pub data Span { owner: Text, oldest: Int, order: Int, paths: Size = 0, bytes: Size = 0 }

// An owner has at most 20 folders, so their small histories together fit the limits.
fn Span.is_small(self, limits: Quotas) -> Bool {
  @paths <= limits.history_paths / 40 and @bytes <= limits.history_bytes / 40
}

pub data SpanIndexes { paths: store.Index<Text>, bytes: store.Index<Text> }

pub SpanIndexes is store.Indexes<Text, Span> {
  fn add_keys(edit self, _folder: Text, span: Span) {
    @paths.add_amount(span.owner, span.paths)
    @bytes.add_amount(span.owner, span.bytes)
  }
}

pub type History {
  // By folder id. A folder that remembers no commit has none.
  pub readonly spans: store.Table<Text, Span, store.InMemory, SpanIndexes> = store.Table(),

  // By folder id and version.
  pub readonly commits: store.Table<(Text, Int), Commit> = store.Table(),

  // By folder id, path and the commit's version.
  pub readonly replaced: store.Table<(Text, Text, Int), Replaced, store.InMemory, ReplacedIndexes> =
    store.Table(),

  // By folder id and checksum.
  pub readonly kept: store.Table<(Text, Text), Kept, store.InMemory, KeptIndexes> = store.Table(),

  commits_made: Int = 0,
}

pub History is store.Tables

pub fn History.new() -> History { History {} }

pub fn History.fits(self, owner: Str, limits: Quotas) -> Bool {
  @spans.sum_by(it => it.paths, owner) <= limits.history_paths
    and @spans.sum_by(it => it.bytes, owner) <= limits.history_bytes
}

// The bytes that are only on the disk for the owner's history, even if they're about to be swept
// away.
pub fn History.bytes_on_disk(self, owner: Str) -> Size { @kept.sum_by(it => it.owner, owner) }

pub fn History.bytes_kept_for(self, folder: Str, version: Int) -> Size {
  @kept.sum_by(it => it.commit, (folder, version))
}

pub data NewCommit { folder: Text, at: Moment, by: Text? }

// `leaving` is the content that the folder stored before the commit, and doesn't after it.
pub fn History.record(
  edit self,
  new: NewCommit,
  owner: Str,
  version: Int,
  changes: [Change],
  leaving: [attachments.File],
) {
  // These are for the proofs of State.rules.
  claim @commits.row((new.folder, version)) is some(commit) and commit.by == new.by
  claim every key: (Text, Text, Int) {
    if key.0 == new.folder and key.2 == version and touches(changes, key.1) {
      @replaced.row(key) is some(row)
        and any change in changes { change.path == key.1 and change.before == row.content }
    } else {
      identical(@replaced.row(key), (old self).replaced.row(key))
    }
  }

  claim @spans.differs_only_at((old self).spans, new.folder)
  claim @spans.row(new.folder)?.oldest
    == ((old self).spans.row(new.folder)?.oldest else (version - 1))

  NewCommit { folder, at, by } = new
  @commits_made += 1
  (order, paths) = (@commits_made, quotas.weight(changes.map(change => copy change.path)))
  @commits.put((folder, version), Commit { at, by, counts: counts_of(changes), order, paths })
  for change in changes {
    @replaced.put((folder, change.path, version), Replaced { content: change.before })
  }

  var span = @spans.get(folder) else Span { owner, oldest: version - 1, order }
  for change in changes {
    // Content that's stored again isn't history's to keep.
    key = (folder, (change.after else continue).sha256)
    returned = @kept.get(key) else continue
    if returned.version > span.oldest { span.bytes -= returned.bytes.blob.size }
    @kept.remove(key)
  }

  for bytes in leaving {
    @kept.put((folder, bytes.sha256), Kept { owner, version, bytes })
  }

  span.paths += paths
  span.bytes += @bytes_kept_for(folder, version)
  @spans.put(folder, span)
}

// Whether the folder had a span, which began no later than this one.
pub spec fn History.had(self, folder: Str, span: Span) -> Bool {
  @spans.row(folder) is some(earlier) and earlier.oldest <= span.oldest
}

// Forgets the owner's oldest commits until the rest fit, passing over any history that's small.
// Returns the folders that had them.
pub fn History.forget_to_fit(edit self, owner: Str, limits: Quotas) -> Set<Text> {
  claim every folder: Text {
    if @spans.row(folder) is some(span) { (old self).had(folder, span) }
  }

  // There may be a great many to forget, so each span is only saved once.
  var spans = @spans.all_with_key(it => it.paths, owner).to_list(), shortened = Set<Text>()
  while spans.sum(((_, span)) => span.paths) > limits.history_paths
      or spans.sum(((_, span)) => span.bytes) > limits.history_bytes {
    invariant every entry in spans { (old self).had(entry.0, entry.1) }

    oldest = spans.find_min_by(((_, span)) => (span.is_small(limits), span.order))
      else panic("an empty history fits any limit")
    (folder, span) = spans.swap_remove(oldest)
    shortened.add(folder)
    match @without_first(folder, span) {
      some(rest) => spans.push((folder, rest))
      none => @forget_all(folder)
    }
  }

  for (folder, span) in spans {
    if shortened.has(folder) { @spans.put(folder, span) }
  }

  shortened
}

// What's left of a span once its first commit is forgotten.
fn History.without_first(self, folder: Str, span: Span) -> Span? {
  first = @commits.get((folder, span.oldest + 1)) else panic("a remembered commit has no row")
  second = try @commits.get((folder, span.oldest + 2))
  Span {
    owner: span.owner,
    oldest: span.oldest + 1,
    order: second.order,
    paths: span.paths - first.paths,
    bytes: span.bytes - @bytes_kept_for(folder, span.oldest + 1),
  }
}

pub fn History.forget_all(edit self, folder: Str) { @spans.remove(folder) }

// Removes some of the rows of the folder's commits up to and including `last`. Returns how many.
pub fn History.sweep(edit self, folder: Str, last: Int, limit: Int) -> Int {
  claim every key: (Text, Text, Int) {
    identical(@replaced.row(key), (old self).replaced.row(key))
      or (@replaced.row(key) is none and key.0 == folder and key.2 <= last)
  }

  commits = @commits.all().under(folder).through((folder, last)).limit(limit).keys()
  replaced =
    @replaced.all_by(it => it.commit).under(folder).through((folder, last)).limit(limit).keys()
  kept = @kept.all_by(it => it.commit).under(folder).through((folder, last)).limit(limit).keys()
  for key in commits { @commits.remove(key) }
  for key in replaced { @replaced.remove(key) }
  for key in kept { @kept.remove(key) }
  commits.size + replaced.size + kept.size
}

pub fn History.is_unchanged_since(self, before: History) -> Bool {
  // A new table won't compile until it's listed here.
  History { spans, commits, replaced, kept, commits_made } = self
  spans.all_changes(before.spans, (_, _, _) => false)
    and commits.all_changes(before.commits, (_, _, _) => false)
    and replaced.all_changes(before.replaced, (_, _, _) => false)
    and kept.all_changes(before.kept, (_, _, _) => false)
    and commits_made == before.commits_made
}
