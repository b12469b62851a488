// Who may sign up.
import addr
import settings
import sha256

const min_code_chars = 16

// Only the code's hash is kept, so that nothing can show the code.
pub type Policy = open | closed | by_code(hash: [u8; 32])

// `host` is the address that the server listens on.
pub fn policy_from_settings(host: Str) -> Policy {
  code = settings.secret("JOIN_CODE") else {
    return if is_only_for_this_machine(host) { :open } else { :closed }
  }

  if code.expose().char_count() < min_code_chars {
    fail settings.invalid("JOIN_CODE", "must have at least {min_code_chars} characters")
  }

  :by_code(sha256.sha256(code.expose()))
}

// The library reads HOSTS and STET_BEHIND_PROXY too, and `none` tells it that there's no proxy.
fn is_only_for_this_machine(host: Str) -> Bool {
  has_proxy = settings.text("STET_BEHIND_PROXY") is some(proxy) and proxy != "none"
  is_loopback(host) and not settings.has("HOSTS") and not has_proxy
}

fn is_loopback(host: Str) -> Bool {
  host.equals_no_case_ascii("localhost") or addr.parse(host)?.scope() == :loopback
}

pub fn Policy.admits(self, code: Str?) -> Bool {
  match self {
    :open => true
    :closed => false
    :by_code(hash) => code is some(sent) and sha256.constant_time_eq(sha256.sha256(sent), hash)
  }
}
