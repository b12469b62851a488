// Draws commits in up to 20 folders, some quiet and some busy, at limits that are large enough for
// a history to be small.
import random
import ./samples

// What a commit counts. Each takes out content that no other has.
data Cost { folder: Int, paths: Int, bytes: Int }

fn are_small(commits: [Cost], limits: Quotas) -> Bool {
  40 * commits.sum(it => it.paths) <= limits.history_paths
    and 40 * commits.sum(it => it.bytes) <= limits.history_bytes
}

fn are_over(commits: [Cost], limits: Quotas) -> Bool {
  commits.sum(it => it.paths) > limits.history_paths
    or commits.sum(it => it.bytes) > limits.history_bytes
}

fn in_folder(commits: [Cost], folder: Int) -> List<Cost> {
  commits.filter(it => it.folder == folder)
}

// README.md's rule, for commits that are in the order they were made.
fn left_by_rule(take commits: List<Cost>, limits: Quotas) -> List<Cost> {
  while are_over(commits, limits) {
    first = commits.find_where(it => not are_small(in_folder(commits, it.folder), limits))
    _ = commits.remove(first else panic("small histories are over a limit"))
  }

  commits
}

fn History.record_cost(edit self, cost: Cost, version: Int) {
  changes = List.filled_by(cost.paths, i => {
    Change { path: "{i}", before: none, after: samples.content_of("stored") }
  })

  leaving = attachments.fake_file("{Char(u8('0' + version))}".repeat(cost.bytes))
  new = NewCommit { folder: "{cost.folder}", at: Moment.epoch(), by: none }
  @record(new, "ann", version, changes, [leaving])
}

test "a folder's latest commits are never forgotten while together they're small" (seed: Int) {
  var rng = random.new(seed), history = History(), remembered = List<Cost>()
  var versions = List.filled(1 + rng.below(20), 0)
  limits = Quotas {
    ..samples.quotas_of(paths: 1, bytes: 1),
    history_paths: 30 + rng.below(140),
    history_bytes: 30 + rng.below(400),
  }

  for _ in 0..60 {
    cost = Cost {
      folder: rng.below(versions.size),
      paths: 1 + rng.below(if rng.below(5) == 0 { limits.history_paths + 1 } else { 2 }),
      bytes: rng.below(if rng.below(5) == 0 { limits.history_bytes + 2 } else { 4 }),
    }

    versions[cost.folder] += 1
    history.record_cost(cost, versions[cost.folder])
    _ = history.forget_to_fit("ann", limits)

    before = remembered + [cost]
    remembered = left_by_rule(before, limits)
    expect history.fits("ann", limits)
    for folder, version in versions {
      kept = version - (history.spans.get("{folder}")?.oldest else version)
      commits = in_folder(before, folder)
      expect kept == commits.size or not are_small(commits.last_items(kept + 1), limits)
      expect kept == in_folder(remembered, folder).size
    }
  }
}
