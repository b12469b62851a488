// An owner's routes for a folder's history.
import json { Json }
import server/http { Request, SignedIn }
import server/verbs { Verbs }
import ./access
import ./folders { PageSize }
import ./history { Commit, Counts }
import ./state { database }

pub fn add_routes(edit router: http.Router<Text>) {
  router.read("GET /folders/:id/history", list_commits)
}

data Page is http.Query { from: Text = "", limit: PageSize = 1000 }

data CommitView { version: Int, at: Moment, by: Text?, added: Int, changed: Int, deleted: Int }
CommitView is Json { writes_null = true }

data CommitList { version: Int, oldest: Int, commits: List<CommitView>, next: Text? }
CommitList is Json { writes_null = true }

fn view(version: Int, commit: Commit) -> CommitView {
  Counts { added, changed, deleted } = commit.counts
  CommitView { version, at: commit.at, by: commit.by, added, changed, deleted }
}

fn list_commits(caller: SignedIn<Text>, request: Request, id: Str, wanted: Page) -> CommitList {
  database.read(request, state => {
    folder = access.own_folder(state, caller.id, id).id
    oldest = state.oldest(folder)
    rows = state.history.commits.all().under(folder).after((folder, oldest)).reversed()
    page = rows.page(wanted.from, wanted.limit, ((_, version), commit) => view(version, commit))
    CommitList {
      version: state.folder(folder).version,
      oldest,
      commits: page.items,
      next: page.next,
    }
  })
}
