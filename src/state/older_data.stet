// All that's special about data from before there were quotas. It has no shares and no counts of
// folders' bytes, and `is_usage_counted` is false of it.
//
// 1. At the first start, main calls `count_usage`, which works those out from the rows.
// 2. That change has no caller, and records what's there even if it's over a quota. So
//    `State.rules` excuses the `is_first_count` from the quotas, and from being made by the devices
//    that get the shares. In return, `counts_once` lets it change nothing else, and never recur.
// 3. A read-only device's own files are in no row, so the count misses them, and marks its share as
//    `lacks_own_work`. Its next listing may then raise its share though nothing has changed, and
//    that listing mustn't be refused. So while it `has_partial_share`, `sync.take_share` lets in a
//    listing that changes nothing, even without room, and leaves the share as it is. The first
//    listing that has room gives it an ordinary share.
//
// Other changes to the data needed no more than a field's default or `PlanRow.upgrade`. A folder
// from before there was history is like one that has forgotten all of its commits.
part of state

pub fn State.count_usage(edit self) {
  if @is_usage_counted { return }

  for (id, folder) in @folders.all().to_list() {
    bytes = Set.of(@stored_listing(id).values()).keys().sum(content => content.size)
    @folders.put(id, Folder { ..folder, bytes })
  }

  for (id, device) in @devices.all().to_list() {
    if @shares.has(id) { continue }
    paths = @paths_on_record(id) else continue
    owner = @folder(device.folder).owner
    lacks_own_work = device.access is :read_only
    @shares.put(id, Share { owner, paths: quotas.weight(paths.keys()), lacks_own_work })
  }

  @is_usage_counted = true
}

// Every path that's kept for a device, or none if it has submitted nothing.
pub fn State.paths_on_record(self, device: Str) -> Set<Text>? {
  plan = try @plans.get(device)?.plan
  changes =
    plan.stored_changes + plan.agreed_at_commit + plan.agreed_at_finish + @deferred_rows(device)
  Set.of(@agreed_listing(device).keys() + changes.map(change => change.path))
}

pub fn State.has_partial_share(self, device: Str) -> Bool {
  claim result == @lacks_own_work(device)

  @shares.get(device)?.lacks_own_work == true
}

// The same, for the claims that have to leave such a device out.
pub spec fn State.lacks_own_work(self, device: Str) -> Bool {
  @shares.row(device)?.lacks_own_work == true
}

inline fn is_first_count(before: State, after: State) -> Bool {
  after.is_usage_counted != before.is_usage_counted
}

inline fn counts_once(before: State, after: State) -> Bool {
  not is_first_count(before, after)
    or (after.is_usage_counted and only_records_usage(before, after))
}

// Whether all that changed is folders' counts of bytes, and shares for devices that had none.
fn only_records_usage(before: State, after: State) -> Bool {
  // A new table won't compile until it's listed here.
  State {
    folders,
    devices,
    files,
    history,
    agreed,
    deferred,
    plans,
    shares,
    uploads,
    leftovers,
    is_usage_counted: _,
  } = after

  folders.all_changes(before.folders, (_, old_folder, new_folder) => {
    old_folder is some(earlier)
      and new_folder is some(folder)
      and folder == Folder { ..earlier, bytes: folder.bytes }
  })
    and shares.all_old_rows(before.shares, _ => false)
    and devices.all_changes(before.devices, (_, _, _) => false)
    and files.all_changes(before.files, (_, _, _) => false)
    and history.is_unchanged_since(before.history)
    and agreed.all_changes(before.agreed, (_, _, _) => false)
    and deferred.all_changes(before.deferred, (_, _, _) => false)
    and plans.all_changes(before.plans, (_, _, _) => false)
    and uploads.all_changes(before.uploads, (_, _, _) => false)
    and leftovers.all_changes(before.leftovers, (_, _, _) => false)
}
