// Fills one owner's history to the default limit on paths, first with the largest commits and then
// with the smallest. Every path has content of its own. README.md says how to run this.
import exec
import tasks
import ../test/built_server {
  Entry, Project, Restored, largest_listing, max_files, new_project, start, sync,
}

const history_paths = 250_000
const small_folders = 19

fn commit_all(project: Project, round: Int) -> List<Entry> {
  texts = List.filled_by(max_files, i => "{round}.{i}")
  files = largest_listing("big", texts)
  sync(project.devices[0], files, texts, "upload", max_files)
  files
}

fn commit_one(project: Project, round: Int) {
  text = "{round}"
  file = Entry("p".repeat(200), text)
  sync(project.devices[0], [file], [text], "upload", 1)
}

fn expect_oldest(project: Project, version: Int) {
  if project.oldest() != version {
    panic("expected {version} as oldest, and got {project.oldest()}")
  }
}

fn main() {
  var server = start()
  big = new_project("ann", 1)
  first = commit_all(big, 1)
  for round in 2..=6 { _ = commit_all(big, round) }
  expect_oldest(big, 1)
  Console.print("full of the largest commits")

  if big.files_at(1) != first { panic("version 1 doesn't have its files") }
  big.expect_restore(1, Restored { version: 7, changed: max_files })
  expect_oldest(big, 2)
  Console.print("restored")

  small = List.filled_by(small_folders, _ => built_server.add_project(big.owner, 1))
  rounds = history_paths.ceil_div(small_folders)
  _ = tasks.map(small, project => for round in 0..rounds { commit_one(project, round) })
  expect_oldest(big, 7)
  Console.print("full of the smallest commits")

  // One commit can have to forget all of those.
  _ = exec.stop(server, :term, 60s)
  server = start([exec.EnvVar { name: "HISTORY_PATHS", value: "1" }])
  Console.print("restarted")
  commit_one(small[0], rounds)
  for project in small { expect_oldest(project, rounds) }
  Console.print("forgotten")
  _ = exec.stop(server, :term, 60s)
}
