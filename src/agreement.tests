import ./samples { listing_of }

// The device had `recorded`, and was given a plan that would leave it with `target`.
fn caught_up(recorded: Str, target: Str, local: Str, stored: Str, skip: [Text] = []) -> Listing {
  deferred = DeferredChanges([], listings.changes(listing_of(recorded), listing_of(target)))
  catch_up(listing_of(recorded), deferred, listing_of(local), listing_of(stored), Skip(skip))
}

test "steps that were carried out are agreed, and the others aren't" {
  expect caught_up("a=1, b=1", "a=2, b=2", "a=2, b=1", "a=3, b=3") == listing_of("a=2, b=1")
}

test "an edit made since the plan isn't agreed, and nor is either version that it may replace" {
  expect caught_up("a=1", each("a=2", ""), "a=4", each("a=1", "a=2", "b=1")) == listing_of("")
}

test "a file that was edited before its rename was carried out is still agreed" {
  expect caught_up("a=1", "b=1", "a=4", each("b=1", "c=1")) == listing_of("a=1")
}

test "a new file isn't taken for an edit of the one that was renamed out of its place" {
  expect caught_up("a=1", "b=1", "a=4, b=1", "b=2, c=1") == listing_of("b=1")
  expect caught_up("a=1", "b=1", "a=4", "a=1") == listing_of("")
}

test "a file that was moved aside hasn't been deleted" {
  expect caught_up("a=1", "a=2, b=1", "b=1", "a=1, b=1") == listing_of("b=1")
}

test "what's the same on both sides is agreed" {
  expect caught_up("a=1, b=1, c=1", "a=1, b=1, c=1", "a=2, d=1", "a=2, c=1, d=1")
    == listing_of("a=2, c=1, d=1")
}

test "what's agreed at a skipped path stays as it was recorded" {
  expect caught_up("a=1", each("a=1", "a=2", ""), each("", "a=2"), each("", "a=2"), ["a"])
    == listing_of("a=1")
}

test "a rename to a skipped path may have been carried out, though that path isn't listed" {
  expect caught_up("a=1", "b=1", "a=4", "c=1", ["b"]) == listing_of("")
}

test "halves of different plans aren't taken for a rename that's yet to be made" {
  (had, moved) = (listing_of("a=1"), listing_of("c=1"))
  deferred = DeferredChanges(listings.changes(had, Listing()), listings.changes(Listing(), moved))
  expect catch_up(had, deferred, listing_of("a=4"), moved, Skip([])) == listing_of("")
}
