// How much of the server one owner may take, over all of their folders.
import settings

const bytes_per_path = 200

pub type Quota = Int where it > 0

// `paths` limits the total of their devices' shares, and `bytes` what their files take. History
// counts toward neither, and has limits of its own.
pub data Quotas { paths: Quota, bytes: Quota, history_paths: Quota, history_bytes: Quota }

pub fn from_settings() -> Quotas {
  Quotas {
    paths: settings.int("OWNER_PATHS", min: 1) else 500_000,
    bytes: settings.int("OWNER_BYTES", min: 1) else (50 << 30),
    history_paths: settings.int("HISTORY_PATHS", min: 1) else 250_000,
    history_bytes: settings.int("HISTORY_BYTES", min: 1) else (100 << 30),
  }
}

pub fn weight(paths: [Text]) -> Size { paths.sum(path => path.size.ceil_div(bytes_per_path)) }

pub proof fn fewer_weigh_less(part: Set<Text>, all: Set<Text>) {
  require every path in part { all.has(path) }
  claim weight(part.keys()) <= weight(all.keys())
}
