// How much of the server one owner may take, over all of their folders.
import settings

const bytes_per_path = 200

pub type Quota = Int where it > 0

// `paths` limits the total of their devices' shares, and `bytes` what their files take. History
// counts toward neither, and has limits of its own.
pub data Quotas { paths: Quota, bytes: Quota, history_paths: Quota, history_bytes: Quota }

pub fn from_settings() -> Quotas {
  Quotas {
    paths: settings.int("OWNER_PATHS", min: 1) else 500_000,
    bytes: settings.int("OWNER_BYTES", min: 1) else (50 << 30),
    history_paths: settings.int("HISTORY_PATHS", min: 1) else 250_000,
    history_bytes: settings.int("HISTORY_BYTES", min: 1) else (100 << 30),
  }
}

pub fn weight(paths: [Text]) -> Size {
  claim result == weight_of(paths)

  paths.sum(path => path.size.ceil_div(bytes_per_path))
}

pub spec fn weight_of(paths: [Text]) -> Int {
  opaque
  paths.sum(path => path.size.ceil_div(200))
}

pub proof fn fewer_weigh_less(part: [Text], all: [Text]) {
  require part.all_distinct(path => path), every path in part { all.has(path) }
  claim weight_of(part) <= weight_of(all)
  decreases part.size

  if part.last() is some(last) and all.find(last) is some(at) {
    fewer_weigh_less(part[..part.size - 1], all.without(at))
  }
}
