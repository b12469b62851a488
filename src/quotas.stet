// How much of the server one owner may take, over all of their folders.
import settings

// `paths` limits the total of their devices' shares.
pub data Quotas { paths: Int }

pub fn from_settings() -> Quotas {
  Quotas { paths: settings.int("OWNER_PATHS", min: 1) else 500_000 }
}
