// An owner's routes for a folder's history.
import error
import json { Json }
import server/attachments
import server/http { Request, Response, SignedIn }
import server/verbs { Verbs }
import ./access
import ./folders { PageSize }
import ./history { Commit, Counts }
import ./listings { Checksum }
import ./paths { FilePath }
import ./state { database, State }
import ./versions

pub fn add_routes(edit router: http.Router<Text>) {
  router.read("GET /folders/:id/history", list_commits)
  router.write("DELETE /folders/:id/history", forget)
  router.stream("GET /folders/:id/content/:sha256", download)
}

data Page is http.Query { from: Text = "", limit: PageSize = 1000, path: FilePath? }

// `size` and `sha256` are only there in one file's history.
data CommitView {
  version: Int,
  at: Moment,
  by: Text?,
  added: Int,
  changed: Int,
  deleted: Int,
  size: Int?? = none,
  sha256: Text?? = none,
}

CommitView is Json { writes_null = true }

data CommitList { version: Int, oldest: Int, commits: List<CommitView>, next: Text? }
CommitList is Json { writes_null = true }

fn view(version: Int, commit: Commit) -> CommitView {
  Counts { added, changed, deleted } = commit.counts
  CommitView { version, at: commit.at, by: commit.by, added, changed, deleted }
}

fn view_with_file(state: State, folder: Str, version: Int, path: Str) -> CommitView {
  commit = state.history.commits.get((folder, version)) else panic("an offered commit has no row")
  left = versions.file_at(state, folder, version, path)
  CommitView { ..view(version, commit), size: some(left?.size), sha256: some(left?.sha256) }
}

fn list_commits(caller: SignedIn<Text>, request: Request, id: Str, wanted: Page) -> CommitList {
  database.read(request, state => {
    folder = access.own_folder(state, caller.id, id).id
    oldest = state.oldest(folder)
    page = if wanted.path is some(path) {
      rows = state.history.replaced.all().under((folder, path)).after((folder, path, oldest))
      rows.reversed().page(wanted.from, wanted.limit, ((_, _, version), _) => {
        view_with_file(state, folder, version, path)
      })
    } else {
      rows = state.history.commits.all().under(folder).after((folder, oldest))
      rows.reversed()
        .page(wanted.from, wanted.limit, ((_, version), commit) => view(version, commit))
    }

    CommitList {
      version: state.folder(folder).version,
      oldest,
      commits: page.items,
      next: page.next,
    }
  })
}

fn forget(caller: SignedIn<Text>, request: Request, id: Str) -> Response {
  database.write(request, caller, (state, tx) => {
    tx.allow_when_full()  // It's the sweep that makes the room.
    state.forget_history(tx, access.own_folder(state, tx.user_id, id).id)
    http.empty(204)
  })
}

fn download(
  caller: SignedIn<Text>,
  edit out: http.Stream,
  request: Request,
  id: Str,
  sha256: Checksum,
) {
  bytes = database.read(request, state => {
    error.found(versions.offered_bytes(state, access.own_folder(state, caller.id, id).id, sha256))
  })

  folder = database.upload_folder()
  attachments.send(request, folder, bytes, "application/octet-stream", sha256, edit out)
}
