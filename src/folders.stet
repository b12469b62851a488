// An owner's routes for their folders.
import codec
import json { Json }
import server/http { Created, Reply, Request, Response, SignedIn }
import server/verbs { Verbs }
import ./access { OwnFolder, OwnVersion }
import ./listings { Entry }
import ./removals
import ./state { content_of, database, Folder, FolderName, State }
import ./versions

pub fn add_routes(edit router: http.Router<Text>) {
  router.write("POST /folders", create)
  router.read("GET /folders", list)
  router.read("GET /folders/:id/files", list_files)
  router.write("DELETE /folders/:id", remove)
}

data NewFolder is Json { name: FolderName }
data FolderView is Json { id: Text, name: Text }
data FolderList is Json { folders: List<FolderView> }

fn create(caller: SignedIn<Text>, request: Request, new: NewFolder) -> Response {
  database.write(request, caller, (state, tx) => {
    id = tx.new_id()
    state.folders.insert(id, Folder { owner: tx.user_id, name: new.name })
    Created(FolderView { id, name: new.name }).respond()
  })
}

fn list(caller: SignedIn<Text>, request: Request) -> FolderList {
  database.read(request, state => {
    rows = state.folders.all_with_key(it => it.owner, caller.id).to_list()
    FolderList { folders: rows.map(((id, folder)) => FolderView { id, name: folder.name }) }
  })
}

pub type PageSize = Int where 1 <= it <= 1000

// queries.stet refuses any parameter that isn't a field of this.
pub data FilesQuery is http.Query { from: Text = "", limit: PageSize = 1000, version: Int? }

data FileList { files: List<Entry>, next: Text? }
FileList is Json { writes_null = true }

fn list_files(caller: SignedIn<Text>, request: Request, id: Str, wanted: FilesQuery) -> FileList {
  database.read(request, state => match wanted.version {
    none => page_of_stored(state, access.own_folder(state, caller.id, id), wanted)
    some(number) => page_of_version(state, access.own_version(state, caller.id, id, number), wanted)
  })
}

// The stored files are a range of one table, so the store pages them, with a cursor of its own.
fn page_of_stored(state: State, folder: OwnFolder, wanted: FilesQuery) -> FileList {
  rows = state.files.all().under(folder.id)
  page =
    rows.page(wanted.from, wanted.limit, ((_, path), file) => Entry(path, content_of(file.bytes)))
  FileList { files: page.items, next: page.next }
}

// A version is worked out from two tables, so the store can't page it. This would do for the stored
// files too, but it's slower, since it looks up every path that history has. The cursor is the last
// path that was sent, and as with the store's, any other gets the first page.
fn page_of_version(state: State, version: OwnVersion, wanted: FilesQuery) -> FileList {
  after = codec.from_hex(wanted.from)?.into_text() else ""
  var files = versions.files_after(state, version.folder, version.number, after, wanted.limit + 1)
  has_more = files.size > wanted.limit
  files.truncate(wanted.limit)
  next = if has_more { codec.hex(files[wanted.limit - 1].path) } else { none }
  FileList { files, next }
}

fn remove(caller: SignedIn<Text>, request: Request, id: Str) -> Response {
  removals.write(request, caller, (state, tx) => {
    state.remove_folder(edit tx, access.own_folder(state, tx.user_id, id).id)
  })
}
