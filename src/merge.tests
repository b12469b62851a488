import ./samples { Spot, Version, create, listing_of, small_listing }

fn merged(agreed: Str, local: Str, stored: Str, skip: [Text] = []) -> Listing {
  both_ways(listing_of(agreed), listing_of(local), listing_of(stored), Skip(skip), "pc").files
}

// For a case that has the same outcome whichever side the device is.
fn expect_either_way(agreed: Str, one: Str, other: Str, outcome: Str) {
  expect merged(agreed, one, other) == listing_of(outcome)
  expect merged(agreed, other, one) == listing_of(outcome)
}

test "a change on one side is taken" {
  expect_either_way("a=1, b=2", "a=3, c=4", "a=1, b=2", "a=3, c=4")
  expect_either_way("a=1, b=2", "a=3, b=2", "a=1", "a=3")
}

test "the same change on both sides isn't a conflict" {
  expect_either_way("a=1, b=2", "a=3, c=4", "a=3, c=4", "a=3, c=4")
}

test "different changes both survive" {
  expect merged(each("a=1", ""), "a=2", "a=3") == listing_of("a=3, a (conflict from pc)=2")
}

test "a conflict copy doesn't take a name that either side has" {
  expect merged("a=1", "a=2, a (conflict from pc)=4", "a=3, a (conflict from pc 2)=5")
    == listing_of("a=3, a (conflict from pc)=4, a (conflict from pc 2)=5, a (conflict from pc 3)=2")
}

test "an edit wins over a deletion" { expect_either_way("a=1", "a=2", "", "a=2") }

test "edited and new files outlive their deleted folder, and the rest don't" {
  expect_either_way("d/e/a=1, d/b=2", "d/e/a=3, d/b=2, d/c=4", "", "d/e/a=3, d/c=4")
}

test "an edit survives when a file takes its folder's place" {
  expect merged("d/a=1, d/b=2", "d/a=3, d/b=2", "d=4")
    == listing_of("d=4, d (conflict from pc)/a=3")
  expect merged("d/a=1, d/b=2", "d=4", "d/a=3, d/b=2")
    == listing_of("d/a=3, d (conflict from pc)=4")
}

test "a file and a folder take each other's place if nobody edited them" {
  expect_either_way("d/a=1, f=2", "d=3, f/a=4", "d/a=1, f=2", "d=3, f/a=4")
}

test "an edit follows a rename" {
  expect_either_way("a=1", "b=1", "a=2", "b=2")
  expect_either_way("d/a=1, d/b=2", "e/a=1, e/b=2", "d/a=3, d/b=2", "e/a=3, e/b=2")
}

test "an edit stays where it is if the rename is in doubt" {
  expect_either_way("a=1", "b=1, c=1", "a=2", "a=2, b=1, c=1")
  expect_either_way("a=", "b=", "a=2", "a=2, b=")
}

test "an edit doesn't replace a renamed backup whose old name has been used again" {
  expect_either_way(
    "draft=1, backup=1",
    "backup.old=1, backup=5",
    "draft=2, backup=1",
    "draft=2, backup.old=1, backup=5",
  )
}

test "an edit doesn't follow a rename onto another file" {
  expect merged("a=1", "b=1", "a=2, b=3") == listing_of("a=2, b=3, b (conflict from pc)=1")
}

test "a rename wins over a deletion, and two renames keep both names" {
  expect_either_way("a=1", "b=1", "", "b=1")
  expect_either_way("a=1", "b=1", "c=1", "b=1, c=1")
}

test "a skipped path keeps what's stored, whatever the device has there" {
  (local, stored) = (each("", "a=1", "a=2"), each("", "a=1", "a=3"))
  expect merged("a=1", local, stored, ["a"]) == listing_of(stored)
}

test "an edit doesn't follow a rename to or from a skipped path" {
  expect merged("a=1", "a=2", "b=1", ["b"]) == listing_of("a=2, b=1")
  expect merged("a=1", "a=2", "b=1", ["a"]) == listing_of("b=1")
  expect merged("a=1", "b=1", "a=2", ["b"]) == listing_of("a=2")
  expect merged("a=1", "b=1", "a=2", ["a"]) == listing_of("a=2, b=1")
}

test "an edit doesn't replace a file that may have been moved from a skipped path" {
  expect merged("a=1, s=1", "a=2", "b=1", ["s"]) == listing_of("a=2, b=1")
  expect merged("a=1, s=1", "b=1", "a=2, s=1", ["s"]) == listing_of("a=2, b=1, s=1")
}

test "an identical skipped file raises no doubt if it's known not to have changed" {
  expect merged("a=1, s=1", "a=2", "b=1, s=1", ["s"]) == listing_of("b=2, s=1")
  expect merged("a=1, s=1", "b=1, s=1", "a=2, s=1", ["s"]) == listing_of("b=2, s=1")
}

test "a conflict copy doesn't take a skipped name" {
  expect merged("a=1", "a=2", "a=3", [each("a (conflict from pc)", "a (conflict from pc)/x")])
    == listing_of("a=3, a (conflict from pc 2)=2")
}

test "a skipped stored file is still in the way of the device's folder" {
  expect merged("d=1", "d/x=2, d/y=3", "d=1", ["d/x"])
    == listing_of("d=1, d (conflict from pc)/y=3")
}

type Files = List<(Spot, Version)>

test "a merge can exist on a disk, and has every edit" (base: Files, ours: Files, theirs: Files) {
  (agreed, local, stored) = (small_listing(base), small_listing(ours), small_listing(theirs))
  files = both_ways(agreed, local, stored, Skip([]), "pc").files
  var disk = Listing()
  for path, content in files { create(edit disk, path, content) }
  for side in [local, stored] {
    for path, content in side {
      // A new path with old content may be a rename, which the other side's edit replaces.
      is_edit = agreed.has(path) or not agreed.values().has(content)
      if agreed.get(path) != content and is_edit { expect files.values().has(content) }
    }
  }
}

test "if only one side has changed, the merge is that side" (base: Files, changed: Files) {
  (agreed, newer) = (small_listing(base), small_listing(changed))
  expect both_ways(agreed, newer, agreed, Skip([]), "pc") == Merged { files: newer, copies: Map() }
  expect both_ways(agreed, agreed, newer, Skip([]), "pc") == Merged { files: newer, copies: Map() }
}

// These are, or are inside, the names that each other's copies would get. The last has no room
// left.
const awkward_paths: List<Text> = [
  "a",
  "a/a",
  "a/a/b",
  "a (conflict from pc)",
  "a (conflict from pc)/a",
  "a/a (conflict from pc)",
  "a/".repeat(511) + "a",
]

fn awkward_listing(chosen: Int, text: Str) -> Listing? {
  var listing = Listing()
  for bit, path in awkward_paths {
    if ((chosen >> bit) & 1) == 0 { continue }
    if listing.any((other, _) => samples.clashes(path, other)) { return none }
    listing[path] = samples.content_of("{text} {bit}")
  }

  listing
}

// The proofs leave out a merge that panics, and don't say that a copy's path can be listed.
test "every conflict gets a free and valid path, however awkward the names are" {
  choices = List.filled_by(1 << awkward_paths.size, chosen => chosen)
  for local in choices.filter_map(chosen => awkward_listing(chosen, "ours")) {
    for stored in choices.filter_map(chosen => awkward_listing(chosen, "theirs")) {
      files = both_ways(Listing(), local, stored, Skip([]), "pc").files
      expect files.size == local.size + stored.size and files.all((path, _) => paths.is_path(path))
    }
  }
}

test "a merge leaves any skipped path alone, however awkward the names are" {
  entry = awkward_paths[each(0..awkward_paths.size)]
  choices = List.filled_by(1 << awkward_paths.size, chosen => chosen)
  for local in choices.filter_map(chosen => awkward_listing(chosen, "ours")) {
    for stored in choices.filter_map(chosen => awkward_listing(chosen, "theirs")) {
      files = both_ways(Listing(), local, stored, Skip([entry]), "pc").files
      expect files.size == local.count((path, _) => not samples.clashes(path, entry)) + stored.size
      expect files.all((path, _) => stored.has(path) or not samples.clashes(path, entry))
    }
  }
}
