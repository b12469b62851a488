// Removes a device, a folder, a history or an account, and sweeps away the rows that it leaves.
part of state

// For each table. A sweep of the longest paths has to fit in the few megabytes that a task gets
// once memory is full.
const rows_per_sweep = 250

pub fn State.remove_device(edit self, tx: Tx, id: Str) {
  @devices.remove(id)
  @plans.remove(id)
  @shares.remove(id)
  @leftovers.put(id, Leftovers { due: tx.now })
}

pub fn State.remove_folder(edit self, edit tx: Tx, id: Str) {
  @folders.remove(id)
  @history.forget_all(id)
  @leftovers.put(id, Leftovers { due: tx.now })
  api_keys.revoke_team_keys(edit tx, id)
  for device in @devices.all_with_key(it => it.folder, id).keys() { @remove_device(tx, device) }
}

pub fn State.forget_history(edit self, tx: Tx, folder: Str) {
  // A full server may refuse a change that only adds a row.
  if not @history.spans.has(folder) { return }

  @history.forget_all(folder)
  @leftovers.put(folder, Leftovers { due: tx.now })
}

// Removes some of the rows that a folder, a device or forgotten commits left behind. A file's bytes
// go with its last row.
pub fn State.sweep(edit self, edit tx: Tx, id: Str) {
  if @devices.has(id) { panic("a device that's enrolled has no leftovers") }
  tx.allow_when_full()

  removed = if @folders.has(id) {
    @history.sweep(id, @oldest(id), rows_per_sweep)
  } else {
    @files.remove_range(:under(id), rows_per_sweep).size
      + @history.sweep(id, Int.max_value(), rows_per_sweep)
      + @agreed.remove_range(:under(id), rows_per_sweep).size
      + @deferred.remove_range(:under(id), rows_per_sweep).size
      + @uploads.remove_range(:under(id), rows_per_sweep).size
  }

  if removed == 0 {
    @leftovers.remove(id)
  } else {
    @leftovers.put(id, Leftovers { due: tx.now + 1ms })
  }
}

// Deletes a removed member's data. The change has to be made as that member.
pub fn State.remove_member(edit self, edit tx: Tx, _member_id: Str) {
  for id in @folders.all_with_key(it => it.owner, tx.user_id).keys() {
    invariant every device: Text {
      @shares.row(device) is none or identical(@shares.row(device), (old self).shares.row(device))
    }

    invariant every folder: Text {
      @history.spans.row(folder) is none
        or identical(@history.spans.row(folder), (old self).history.spans.row(folder))
    }

    @remove_folder(edit tx, id)
  }
}
