import ./samples { Spot, Version, carry_out, content_of, describe, listing_of, small_listing }

fn situation(agreed: Str, local: Str, stored: Str) -> Situation {
  Situation {
    device: "pc",
    access: :read_write,
    agreed: listing_of(agreed),
    local: listing_of(local),
    stored: listing_of(stored),
  }
}

fn planned(agreed: Str, local: Str, stored: Str) -> Text {
  describe(plan(situation(agreed, local, stored)).steps)
}

test "a device that has the stored files gets no steps" {
  expect planned(each("", "a=1", "a=2, b=3"), "a=1", "a=1") == ""
}

test "the device's changes go first, and then the server's" {
  expect planned("a=1, b=2, c=3, d=4", "a=5, c=3, d=4", "a=1, b=2, c=6")
    == "delete_stored b, upload a, commit, delete d, download c, finish"
}

test "a rename moves no bytes" {
  expect planned("a=1", "b=1", "a=1") == "rename_stored a > b, commit"
  expect planned("a=1", "a=1", "b=1") == "rename a > b, finish"
}

test "bytes are sent only if the server lacks them" {
  expect planned("a=1", "a=1, b=1, c=2, d=2", "a=1")
    == "upload b without bytes, upload c, upload d without bytes, commit"
  retry = Situation { ..situation("", "a=1", ""), uploaded: Set.of([content_of("1")]) }
  expect describe(plan(retry).steps) == "upload a without bytes, commit"
}

test "in a conflict, the device's version is stored and moved aside before it's replaced" {
  expect planned("a=1", "a=2", "a=3")
    == "upload a > a (conflict from pc), commit, "
      + "conflict_copy a > a (conflict from pc), download a, finish"
}

test "an edit follows a rename from either side" {
  expect planned("a=1", "a=2", "b=1") == "upload a > b, commit, rename a > b, finish"
  expect planned("a=1", "b=1", "a=2") == "rename_stored a > b, commit, download b, finish"
}

test "a plan is refused if the device couldn't list its result" {
  content = content_of("1")
  stored = Map.of_pairs(List.filled_by(listings.max_files, i => ("{i}", copy content)))
  expect plan(Situation { ..situation("", "more=2", ""), stored }) fails TooManyFiles {}
}

fn planned_read_only(agreed: Str, local: Str, stored: Str) -> Text {
  describe(plan(Situation { ..situation(agreed, local, stored), access: :read_only }).steps)
}

test "a read-only device receives changes" {
  expect planned_read_only("a=1, b=2, c=3", "a=1, b=2, c=3", "a=4, d=3")
    == "delete b, rename c > d, download a, finish"
}

test "a read-only device gets back what it deleted, and keeps what it added" {
  expect planned_read_only("a=1", "b=2", "a=1") == "download a, finish"
  expect planned_read_only("a=1", "a=1, b=2", "a=1") == ""
}

test "an edit on a read-only device is moved aside, and outlives a deletion" {
  expect planned_read_only("a=1", "a=2", each("a=1", "a=3"))
    == "conflict_copy a > a (conflict from pc), download a, finish"
  expect planned_read_only("d/a=1, d/b=3", "d/a=2, d/b=3", "") == "delete d/b, finish"
}

type Files = List<(Spot, Version)>

test "after a plan, the device has the stored files, and nothing more to do" (
  access: Access,
  base: Files,
  ours: Files,
  theirs: Files,
) {
  var now = Situation {
    device: "pc",
    access,
    agreed: small_listing(base),
    local: small_listing(ours),
    stored: small_listing(theirs),
  }

  first = plan(now)
  for step in first.steps { carry_out(edit now.local, step) }
  for change in first.stored_changes { listings.set(edit now.stored, change.path, change.after) }
  now.agreed = first.agreed_at_finish

  expect now.agreed == now.stored and plan(now).steps == []
  match access {
    :read_write => expect now.local == now.stored
    :read_only => {
      expect now.stored == small_listing(theirs)
      expect now.stored.all((path, content) => now.local.get(path) == content)
    }
  }
}
