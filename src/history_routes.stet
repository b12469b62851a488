// An owner's routes for a folder's history.
import error
import json { Json }
import settings
import server/http { Request, Response, SignedIn }
import server/verbs { Verbs }
import ./access
import ./folders { PageSize }
import ./history { Commit, Counts }
import ./listings { Checksum }
import ./paths { FilePath }
import ./quotas { Quotas }
import ./removals
import ./restoring { Refusal, Selection }
import ./state { database, State }
import ./sync
import ./transfers
import ./versions

// A restore may replace every file of the largest folder.
const whole_folder = http.Options { cpu: 30s, memory: 1 << 30 }

pub fn add_routes(edit router: http.Router<Text>) {
  router.read("GET /folders/:id/history", list_commits)
  router.write("DELETE /folders/:id/history", forget)
  router.stream("GET /folders/:id/content/:sha256", download)
  router.with(whole_folder, group => group.write("POST /folders/:id/restore", restore))
}

// queries.stet refuses any parameter that isn't a field of this.
pub data HistoryQuery is http.Query { from: Text = "", limit: PageSize = 1000, path: FilePath? }

// `size` and `sha256` are only there in one file's history.
data CommitView {
  version: Int,
  at: Moment,
  by: Text?,
  added: Int,
  changed: Int,
  deleted: Int,
  size: Int?? = none,
  sha256: Text?? = none,
}

CommitView is Json { writes_null = true }

data CommitList { version: Int, oldest: Int, commits: List<CommitView>, next: Text? }
CommitList is Json { writes_null = true }

fn view(version: Int, commit: Commit) -> CommitView {
  Counts { added, changed, deleted } = commit.counts
  CommitView { version, at: commit.at, by: commit.by, added, changed, deleted }
}

fn view_with_file(state: State, folder: Str, version: Int, path: Str) -> CommitView {
  commit = state.history.commits.get((folder, version)) else panic("an offered commit has no row")
  left = versions.file_at(state, folder, version, path)
  CommitView { ..view(version, commit), size: some(left?.size), sha256: some(left?.sha256) }
}

fn list_commits(
  caller: SignedIn<Text>,
  request: Request,
  id: Str,
  wanted: HistoryQuery,
) -> CommitList {
  database.read(request, state => {
    folder = access.own_folder(state, caller.id, id).id
    oldest = state.oldest(folder)
    page = if wanted.path is some(path) {
      rows = state.history.replaced.all().under((folder, path)).after((folder, path, oldest))
      rows.reversed().page(wanted.from, wanted.limit, ((_, _, version), _) => {
        view_with_file(state, folder, version, path)
      })
    } else {
      rows = state.history.commits.all().under(folder).after((folder, oldest))
      rows.reversed()
        .page(wanted.from, wanted.limit, ((_, version), commit) => view(version, commit))
    }

    CommitList {
      version: state.folder(folder).version,
      oldest,
      commits: page.items,
      next: page.next,
    }
  })
}

fn forget(caller: SignedIn<Text>, request: Request, id: Str) -> Response {
  removals.write(request, caller, (state, tx) => {
    state.forget_history(tx, access.own_folder(state, tx.user_id, id).id)
  })
}

fn download(
  caller: SignedIn<Text>,
  edit out: http.Stream,
  request: Request,
  id: Str,
  sha256: Checksum,
) {
  bytes = database.read(request, state => {
    error.found(versions.offered_bytes(state, access.own_folder(state, caller.id, id).id, sha256))
  })

  transfers.send(request, bytes, edit out)
}

data Restore is Json { version: Int, path: FilePath?, exact: Bool = false }
data Restored is Json { version: Int, added: Int, changed: Int, deleted: Int }
data InTheWay is Json { error: Text = "in_the_way", message: Text, path: Text }

fn restore(caller: SignedIn<Text>, request: Request, id: Str, body: Restore) -> Response {
  database.write(request, caller, (state, tx) => {
    from = access.own_version(state, tx.user_id, id, body.version)
    wanted = Selection { path: body.path, exact: body.exact }
    Counts { added, changed, deleted } = sync.restore(
      edit state,
      from,
      wanted,
      tx.now,
      settings.Given<Quotas>.get(),
    ) catch Refusal(refusal) {
      return refuse(refusal)
    }

    http.json_of(200, Restored { version: state.folder(id).version, added, changed, deleted })
  })
}

fn refuse(refusal: Refusal) -> Response {
  match refusal {
    :nothing_there => fail error.not_found("That version had nothing at that path.")
    :too_many_files =>
      fail error.conflict("The restored folder would have too many files.", code: "too_many_files")

    // An error's message is logged, and a path shouldn't be.
    :in_the_way(path) => {
      message = "{json.quote(path)} would be both a file and a folder."
      http.json(409, json.encode(InTheWay { message, path }))
    }
  }
}
