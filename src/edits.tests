import ./samples { Spot, Version, create, listing_of, remove, small_listing }

fn applied(edits: Edits, take listing: Listing) -> Listing {
  var files = listing
  for deletion in edits.deletions { remove(edit files, deletion.path, deletion.content) }
  for move in edits.renames {
    create(edit files, move.to, move.content)
    remove(edit files, move.from, move.content)
  }

  for write in edits.writes {
    if write.replaces is some(content) { remove(edit files, write.path, content) }
    create(edit files, write.path, write.content)
  }

  files
}

fn shown(from: Str, to: Str) -> Text {
  edits = between(listing_of(from), listing_of(to))
  expect applied(edits, listing_of(from)) == listing_of(to)
  lines = edits.deletions.map(deletion => "delete {deletion.path}")
    + edits.renames.map(move => "rename {move.from} {move.to}")
    + edits.writes.map(write => "write {write.path}")
  lines.join(", ")
}

test "only what differs is edited" {
  expect shown("a=1", "a=1") == ""
  expect shown("a=1, b=2, c=3, d=4", "a=1, b=5, e=4") == "delete c, rename d e, write b"
}

test "a file makes way for a folder, and a folder for a file" {
  expect shown("a=1", "a/b=2") == "delete a, write a/b"
  expect shown("a/b=1, a/c=2", "a=3, d=2") == "delete a/b, rename a/c d, write a"
}

test "a chain of renames starts at its free end" {
  expect shown("a=1, b=2", "a=0, b=1, c=2") == "rename b c, rename a b, write a"
}

test "a file that's renamed over is deleted first" {
  expect shown("draft=1, final=2", "final=1") == "delete final, rename draft final"
}

test "renames that are in their own way become writes" {
  expect shown("a=1, b=2", "a=2, b=1") == "write a, write b"
  expect shown("a=1", "a/a=1") == "delete a, write a/a"
}

test "edits can be made in order, and give the wanted listing" (
  from: List<(Spot, Version)>,
  to: List<(Spot, Version)>,
) {
  (start, wanted) = (small_listing(from), small_listing(to))
  expect applied(between(start, wanted), start) == wanted
}
