import ./samples { content_of, listing_of }

fn entries_at(names: [Str]) -> List<Entry> { names.map(path => Entry(path, content_of("1"))) }

test "entries are put in the order of their paths" {
  expect from_entries(entries_at(["b", "a/z", "a/b"])).keys() == ["a/b", "a/z", "b"]
}

test "a path can't be listed twice, or be both a file and a folder" {
  expect from_entries(entries_at(["a", "b", "a"])) fails Clash { index: 2 }
  expect from_entries(entries_at(["a", "a/b"])) fails Clash { index: 1 }
  expect from_entries(entries_at(["a/b/c", "a"])) fails Clash { index: 1 }
}

test "a checksum is 64 lower-case hex digits" {
  expect Checksum.of("0f".repeat(32)) is not none
  expect Checksum.of(each("0F".repeat(32), "0g".repeat(32), "0f".repeat(31))) is none
}

fn numbered(count: Int, path_bytes: Int) -> Listing {
  content = content_of("1")
  Map.of_pairs(List.filled_by(count, i => (i.zero_pad(path_bytes), copy content)))
}

test "a listing has up to 50,000 files, and 8 MB of paths" {
  expect is_within_limits(numbered(50_000, 160))
  expect not is_within_limits(numbered(50_001, 5))
  expect not is_within_limits(numbered(40_000, 201))
}

test "changes turn one listing into another" {
  var listing = listing_of("same=1, edited=2, gone=3")
  wanted = listing_of("same=1, edited=4, new=5")
  found = changes(listing, wanted)
  expect found.map(change => change.path) == ["gone", "edited", "new"]
  for change in found {
    expect listing.get(change.path) == change.before
    set(edit listing, change.path, change.after)
  }

  expect listing == wanted
}
