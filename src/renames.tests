import ./samples { listing_of }

fn between(from: Str, to: Str) -> List<Change> {
  listings.changes(listing_of(from), listing_of(to))
}

fn shown(found: [Rename]) -> Text { found.map(rename => "{rename.from}>{rename.to}").join(" ") }

test "a rename is content that has moved" {
  expect shown(likely(between("a=1, b=2", "c=1, d=3"))) == "a>c"
  expect shown(certain(between("a=1, b=2", "c=1, d=3"))) == "a>c"
}

test "a copy isn't a rename" {
  expect likely(between("a=1", "a=1, b=1")).is_empty()
  expect certain(between("a=1", "a=1, b=1")).is_empty()
}

test "identical files are paired by name, but that isn't certain" {
  moved = between("old/a=1, old/b=1", "new/b=1, new/a=1")
  expect shown(likely(moved)) == "old/b>new/b old/a>new/a"
  expect certain(moved).is_empty()
  expect certain(between("a=1", "b=1, c=1")).is_empty()
}

test "a file whose old name is used again has likely been renamed" {
  rotated = between("log=1", "log=2, log.1=1")
  expect shown(likely(rotated)) == "log>log.1"
  expect certain(rotated).is_empty()
}

test "a rename isn't certain if a file that stays lost or gained its content" {
  expect certain(between("a=1, b=1", "b=2, c=1")).is_empty()
  expect certain(between("a=1, b=2", "b=1, c=1")).is_empty()
  expect shown(certain(between("a=1, b=1", "b=1, c=1"))) == "a>c"
}

test "an empty file is weak evidence" {
  expect shown(likely(between("a=", "b="))) == "a>b"
  expect certain(between("a=", "b=")).is_empty()
  expect likely(between("a=", "a=1, b=")).is_empty()
}
