import ./samples { Spot, Version, carry_out, content_of, describe, listing_of, small_listing }

fn situation(agreed: Str, local: Str, stored: Str) -> Situation {
  Situation {
    device: "pc",
    access: :read_write,
    agreed: listing_of(agreed),
    local: listing_of(local),
    stored: listing_of(stored),
  }
}

fn planned(agreed: Str, local: Str, stored: Str) -> Text {
  describe(plan(situation(agreed, local, stored)).steps)
}

test "a device that has the stored files gets no steps" {
  expect planned(each("", "a=1", "a=2, b=3"), "a=1", "a=1") == ""
}

test "the device's changes go first, and then the server's" {
  expect planned("a=1, b=2, c=3, d=4", "a=5, c=3, d=4", "a=1, b=2, c=6")
    == "delete_stored b, upload a, commit, delete d, download c, finish"
}

test "a rename moves no bytes" {
  expect planned("a=1", "b=1", "a=1") == "rename_stored a > b, commit"
  expect planned("a=1", "a=1", "b=1") == "rename a > b, finish"
}

test "bytes are sent only if the server lacks them" {
  expect planned("a=1", "a=1, b=1, c=2, d=2", "a=1")
    == "upload b without bytes, upload c, upload d without bytes, commit"
  retry = Situation { ..situation("", "a=1", ""), uploaded: Set.of([content_of("1")]) }
  expect describe(plan(retry).steps) == "upload a without bytes, commit"
}

test "in a conflict, the device's version is stored and moved aside before it's replaced" {
  expect planned("a=1", "a=2", "a=3")
    == "upload a > a (conflict from pc), commit, "
      + "conflict_copy a > a (conflict from pc), download a, finish"
}

test "an edit follows a rename from either side" {
  expect planned("a=1", "a=2", "b=1") == "upload a > b, commit, rename a > b, finish"
  expect planned("a=1", "b=1", "a=2") == "rename_stored a > b, commit, download b, finish"
}

test "a plan is refused if the device couldn't list its result" {
  content = content_of("1")
  stored = Map.of_pairs(List.filled_by(listings.max_files, i => ("{i}", copy content)))
  expect plan(Situation { ..situation("", "more=2", ""), stored }) fails TooManyFiles {}
}

fn planned_read_only(agreed: Str, local: Str, stored: Str) -> Text {
  describe(plan(Situation { ..situation(agreed, local, stored), access: :read_only }).steps)
}

test "a read-only device receives changes" {
  expect planned_read_only("a=1, b=2, c=3", "a=1, b=2, c=3", "a=4, d=3")
    == "delete b, rename c > d, download a, finish"
}

test "a read-only device gets back what it deleted, and keeps what it added" {
  expect planned_read_only("a=1", "b=2", "a=1") == "download a, finish"
  expect planned_read_only("a=1", "a=1, b=2", "a=1") == ""
}

test "an edit on a read-only device is moved aside, and outlives a deletion" {
  expect planned_read_only("a=1", "a=2", each("a=1", "a=3"))
    == "conflict_copy a > a (conflict from pc), download a, finish"
  expect planned_read_only("d/a=1, d/b=3", "d/a=2, d/b=3", "") == "delete d/b, finish"
}

fn skipping(skip: [Text], agreed: Str, local: Str, stored: Str) -> Text {
  describe(plan(Situation { ..situation(agreed, local, stored), skip: Skip(skip) }).steps)
}

test "a skipped path gets no step, whatever either side did there" {
  (local, stored) = (each("", "a=1", "a=2", "a/b=2"), each("", "a=1", "a=3", "a/c=3"))
  now = Situation { ..situation("a=1", local, stored), access: each(Access.all), skip: Skip(["a"]) }
  expect plan(now).steps == [] and plan(now).agreed_at_finish == now.agreed
}

test "a file that's moved to a skipped path is deleted, and one from there is new" {
  expect skipping(["s"], "a=1", "s=1", "a=1") == "delete_stored a, commit"
  expect skipping(["s"], "a=1", "a=1", "s=1") == "delete a, finish"
  expect skipping(["s"], "s=1", "a=1", "s=1") == "upload a without bytes, commit"
  expect skipping(["s"], "s=1", "s=1", "a=1") == "download a, finish"
}

test "an upload isn't read from a skipped file" {
  expect skipping(["s"], "a=1", "a=2, s=2", "b=1") == "upload a > b, commit, rename a > b, finish"
}

test "a file that replaces a folder is skipped along with any file of that folder" {
  expect skipping(["d/x"], "d/x=1, d/y=2", "d=3", "d/x=1, d/y=2") == "delete_stored d/y, commit"
  expect skipping(["d/x"], "d/x=1, d/y=2", "d/x=1, d/y=2", "d=3") == "delete d/y, finish"
}

test "a stored file isn't downloaded, or agreed, while a skipped file is in its way" {
  now = Situation {
    ..situation("d=1", "d=1", "d/y=2, e=3"),
    access: each(Access.all),
    skip: Skip(["d/x"]),
  }

  expect describe(plan(now).steps) == "download e, finish"
  expect plan(now).agreed_at_finish == listing_of("d=1, e=3")
}

test "skipped files count toward the limits, in the folder and in the device's listing" {
  content = content_of("1")
  full = Map.of_pairs(List.filled_by(listings.max_files, i => ("d/{i}", copy content)))
  expect plan(Situation {
    ..situation("", "more=2", ""),
    stored: full,
    skip: Skip(["d"]),
  }) fails TooManyFiles {}

  expect plan(Situation {
    ..situation("", "", "more=2"),
    local: full,
    skip: Skip(["d"]),
  }) fails TooManyFiles {}
}

type Files = List<(Spot, Version)>

test "after a plan, the device has the stored files, and nothing more to do" (
  access: Access,
  base: Files,
  ours: Files,
  theirs: Files,
) {
  var now = Situation {
    device: "pc",
    access,
    agreed: small_listing(base),
    local: small_listing(ours),
    stored: small_listing(theirs),
  }

  first = plan(now)
  for step in first.steps { carry_out(edit now.local, step) }
  for change in first.stored_changes { listings.set(edit now.stored, change.path, change.after) }
  now.agreed = first.agreed_at_finish

  expect now.agreed == now.stored and plan(now).steps == []
  match access {
    :read_write => expect now.local == now.stored
    :read_only => {
      expect now.stored == small_listing(theirs)
      expect now.stored.all((path, content) => now.local.get(path) == content)
    }
  }
}

test "after a plan, the device has the stored files but for those it skips, which are untouched" (
  access: Access,
  base: Files,
  ours: Files,
  theirs: Files,
  spots: (Spot, Spot),
) {
  entries = [spots.0, spots.1].map(spot => samples.path_at(spot))
  start = Situation {
    device: "pc",
    access,
    agreed: small_listing(base),
    local: small_listing(ours),
    stored: small_listing(theirs),
    skip: Skip(entries),
  }

  first = plan(start)
  var now = Situation { ..start, agreed: first.agreed_at_finish }
  for step in first.steps {
    carry_out(edit now.local, step)
    samples.carry_out_stored(edit now.stored, step)
  }

  expect listings.changes(start.stored, now.stored).size == first.stored_changes.size
  expect plan(now).steps == []
  staying = start.local.keys().filter(path => samples.is_skipped(entries, path))
  for path in start.local.keys() + start.stored.keys() + now.local.keys() + now.stored.keys() {
    if samples.is_skipped(entries, path) {
      expect now.local.get(path) == start.local.get(path)
      expect now.stored.get(path) == start.stored.get(path)
    } else if staying.any(other => samples.clashes(path, other)) {
      expect not now.local.has(path) and not now.agreed.has(path)
    } else if access is :read_write or now.stored.has(path) {
      expect now.local.get(path) == now.stored.get(path)
    }
  }
}
