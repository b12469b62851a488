// How much of the server one owner may take, over all of their folders.
import settings
import ./listings { Listing }

const bytes_per_path = 200

pub type Quota = Int where it > 0

// `paths` limits the total of their devices' shares, and `bytes` what their files take. History
// counts toward neither, and has limits of its own.
pub data Quotas { paths: Quota, bytes: Quota, history_paths: Quota, history_bytes: Quota }

pub fn from_settings() -> Quotas {
  Quotas {
    paths: settings.int("OWNER_PATHS", min: 1) else 500_000,
    bytes: settings.int("OWNER_BYTES", min: 1) else (50 << 30),
    history_paths: settings.int("HISTORY_PATHS", min: 1) else 250_000,
    history_bytes: settings.int("HISTORY_BYTES", min: 1) else (100 << 30),
  }
}

// A device's share, once its listing `local` is accepted: the different paths in that, the stored
// files and the plan's result.
pub fn share_of(local: Listing, stored: Listing, merged: Listing) -> Size {
  claim result >= weight_of(merged)
  claim if has_paths(merged, local) and has_paths(merged, stored) { result == weight_of(merged) }

  leaving = local.keys().filter(path => not merged.has(path))
    + stored.keys().filter(path => not merged.has(path) and not local.has(path))
  weight(merged.keys()) + weight(leaving)
}

pub fn weight(paths: [Text]) -> Size { paths.sum(path => path.size.ceil_div(bytes_per_path)) }

pub spec fn weight_of(listing: Listing) -> Int {
  opaque
  listing.entry_list().sum(entry => entry.key.size.ceil_div(200))
}

pub spec fn has_paths(listing: Listing, other: Listing) -> Bool {
  every path, _ in other { listing.has(path) }
}

pub proof fn weight_ignores_order(a: Listing, b: Listing) {
  about weight_of(a), weight_of(b)
  claim if a == b { weight_of(a) == weight_of(b) }

  if a == b { permutation_of_equal_maps(a, b) }
}
