// Reads the tables, and states what they hold for claims.
part of state

pub fn State.folder(self, id: Str) -> Folder {
  @folders.get(id) else panic("a device outlived its folder")
}

pub fn State.is_owner(self, user_id: Str, folder: Str) -> Bool {
  @folders.get(folder)?.owner == user_id
}

// The earliest version that the folder still offers.
pub fn State.oldest(self, folder: Str) -> Int {
  @history.spans.get(folder)?.oldest else @folder(folder).version
}

pub fn State.total_shares(self, owner: Str) -> Size { @shares.sum_by(it => it.owner, owner) }

// This leaves out uploads that aren't committed.
pub fn State.total_bytes(self, owner: Str) -> Size { @folders.sum_by(it => it.owner, owner) }

pub fn State.content_at(self, folder: Str, path: Str) -> Content? {
  @files.get((folder, path)).map(file => content_of(file.bytes))
}

pub spec fn State.plan_of(self, device: Str) -> SavedPlan? { @plans.row(device)?.plan.value }

pub spec fn State.bytes_at(self, folder: Str, path: Str) -> attachments.File? {
  @files.row((folder, path))?.bytes
}

// Whether the folder has just these files.
pub spec fn State.stores(self, folder: Str, listing: Listing) -> Bool {
  every path: Text { is_content(@bytes_at(folder, path), listing.get(path)) }
}

// Whether this is the device's recorded listing.
pub spec fn State.records(self, device: Str, listing: Listing) -> Bool {
  every path: Text { @agreed.row((device, path)) == listing.get(path) }
}

pub fn State.stored_listing(self, folder: Str) -> Listing {
  claim @stores(folder, result)

  var listing = Listing()
  for row in @files.all().under(folder) {
    invariant every path: Text {
      _rest.rows_left().has((folder, path))
        or is_content(@bytes_at(folder, path), listing.get(path))
    }

    listing[row.key().1] = content_of(row.value().bytes)
  }

  listing
}

// The bytes of any of the folder's files that has this checksum.
pub fn State.stored_bytes(self, folder: Str, sha256: Str) -> attachments.File? {
  claim if result is some(bytes) {
    bytes.sha256 == sha256 and any path: Text { identical(@bytes_at(folder, path), result) }
  }

  claim every path: Text {
    if @bytes_at(folder, path)?.sha256 == sha256 { result is not none }
  }

  holders = @files.all_with_key(it => it.checksum, (folder, sha256)).limit(1).values()
  holders.first()?.bytes
}

pub fn State.agreed_listing(self, device: Str) -> Listing {
  claim @records(device, result)

  var listing = Listing()
  for row in @agreed.all().under(device) {
    invariant every path: Text {
      _rest.rows_left().has((device, path)) or @agreed.row((device, path)) == listing.get(path)
    }

    listing[row.key().1] = row.value()
  }

  listing
}

pub spec fn State.has_deferred_row(self, device: Str, change: Change) -> Bool {
  @deferred.row((device, change.path)) == Deferred { before: change.before, after: change.after }
}

pub fn State.deferred_rows(self, device: Str) -> List<Change> {
  claim every change: Change { result.has(change) == @has_deferred_row(device, change) }

  var changes = List<Change>()
  for row in @deferred.all().under(device) {
    invariant every change in changes { @has_deferred_row(device, change) }
    invariant every change: Change {
      if @has_deferred_row(device, change) {
        _rest.rows_left().has((device, change.path)) or changes.has(change)
      }
    }

    Deferred { before, after } = row.value()
    changes.push(Change { path: row.key().1, before, after })
  }

  changes
}
