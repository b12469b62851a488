// How much of the server one owner may take, over all of their folders.
import settings
import ./listings { Listing }

const bytes_per_path = 200

pub type Quota = Int where it > 0

// `paths` limits the total of their devices' shares, and `bytes` what their files take.
pub data Quotas { paths: Quota, bytes: Quota }

pub fn from_settings() -> Quotas {
  Quotas {
    paths: settings.int("OWNER_PATHS", min: 1) else 500_000,
    bytes: settings.int("OWNER_BYTES", min: 1) else (50 << 30),
  }
}

// A device's share, once its listing `local` is accepted: the different paths in that, the stored
// files and the plan's result.
pub fn share_of(local: Listing, stored: Listing, merged: Listing) -> Size {
  var paths = Set.of(merged.keys())
  paths.extend(local.keys())
  paths.extend(stored.keys())
  weight(paths)
}

pub fn weight(paths: Set<Text>) -> Size {
  paths.keys().sum(path => path.size.ceil_div(bytes_per_path))
}
