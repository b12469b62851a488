import ./samples { listing_of }

test "an entry skips its path, what's under it, and a file in place of its folder" {
  expect Skip(["d/x"]).covers(each("d/x", "d/x/a/b", "d"))
  expect not Skip(["d/x"]).covers(each("d/y", "d/xx", "dd", "x"))
  expect not Skip(["d"]).covers("dd") and not Skip([]).covers("d")
}

// "." sorts just before "/", and "0" just after it.
const tricky_paths: List<Text> = ["a", "a.", "a0", "a/a", "a./a", "a/a.", "a/a/a", "a/a0/a", "b"]
type Pick = Int where 0 <= it < 9

test "entries may repeat and overlap, in any order" (picks: List<Pick>) {
  entries = picks.map(pick => copy tricky_paths[pick])
  skip = Skip(entries)
  for path in tricky_paths {
    expect skip.covers(path) == samples.is_skipped(entries, path)
  }
}

test "changes are undone at skipped paths, and kept elsewhere" {
  expect Skip(["d"]).undo(listing_of("a=1, d/a=1, d/b=1"), listing_of("b=2, d/a=2, d/c=2"))
    == listing_of("b=2, d/a=1, d/b=1")
}
