// Keeps each stage of a sync within its owner's quotas.
part of sync

// The paths that make up a device's share. The last two kinds are only kept because they're
// skipped, but they take memory like the rest.
pub fn paths_in_share(situation: Situation, plan: Plan, deferred: [Change]) -> Set<Text> {
  claim every path: Text {
    result.has(path) == is_in_share(situation, plan, deferred, path)
  }

  var paths = Set<Text>()
  add_paths(edit paths, situation.local)
  add_paths(edit paths, situation.stored)
  add_paths(edit paths, plan.merged)
  add_paths(edit paths, situation.skip.within(situation.agreed))
  paths.extend(deferred.map(change => copy change.path))
  paths
}

// This only copies the paths that are new, and most aren't.
fn add_paths(edit paths: Set<Text>, listing: Listing) {
  claim every path: Text {
    paths.has(path) == ((old paths).has(path) or listing.has(path))
  }

  for path, _ in listing {
    if not paths.has(path) { paths.add(path) }
  }
}

fn take_share(edit state: State, device: Enrolled, drafted: Draft, limits: Quotas) {
  owner = state.folder(device.folder).owner
  (held, paths) = (state.shares.get(device.id)?.paths else 0, drafted.share)
  total = state.total_shares(owner)
  wanted = total - held + paths
  if paths > held and wanted > limits.paths {
    // See state/older_data.stet.
    if state.has_partial_share(device.id) and drafted.changes_nothing() { return }
    fail error.new(
      403,
      "Your devices' shares total {total} paths. This listing would make that {wanted}, and the limit is {limits.paths}.",
      code: "too_many_paths",
    )
  }

  state.shares.put(device.id, Share { owner, paths })
}

// The bytes of the contents that a commit brings to its folder, and of those that no file has
// afterward, which are `leaving`.
data Turnover { added: Size = 0, freed: Size = 0, leaving: List<Content> = [] }

fn turnover(state: State, folder: Str, changes: [Change]) -> Turnover {
  var files_gained = Map<Content, Int>(), bytes = Turnover {}
  for change in changes {
    if change.before is some(content) { files_gained.get_or_insert(content, 0) -= 1 }
    if change.after is some(content) { files_gained.get_or_insert(content, 0) += 1 }
  }

  for content, gained in files_gained {
    holders = state.files.count_by(it => it.checksum, (folder, content.sha256))
    if holders == 0 {
      bytes.added += content.size
    } else if holders + gained == 0 {
      bytes.freed += content.size
      bytes.leaving.push(content)
    }
  }

  bytes
}

// The most bytes that an owner may have arriving at once. Fails if this upload could never be kept.
pub fn room_for_arrivals(size: Size, limits: Quotas) -> Size {
  room = 2 * min(limits.bytes, system.no_limit / 2)
  if size > room { fail over_quota(limits) }
  room
}

// An upload may go over the quota by what its commit would free, up to the quota again.
fn check_upload(state: State, device: Enrolled, size: Size, used: Size, limits: Quotas) {
  (version, freed) = state.plans.read(
    device.id,
    row => (row.plan.folder_version, row.plan.freed_bytes),
  ) else panic("an upload outlived its plan")

  // A stale plan can't be committed, so it frees nothing.
  slack = if version == state.folder(device.folder).version { min(freed, limits.bytes) } else { 0 }
  if size > 0 and used + size - slack > limits.bytes { fail over_quota(limits) }
}

// An owner who's over the quota can still commit whatever doesn't take more.
fn check_commit(state: State, owner: Str, growth: Int, limits: Quotas) {
  if growth > 0 and state.total_bytes(owner) + growth > limits.bytes { fail over_quota(limits) }
}

fn over_quota(limits: Quotas) -> error.Error {
  error.new(403, "This would take you over your quota of {limits.bytes} bytes.", code: "over_quota")
}
