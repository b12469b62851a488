// Fills a server that has 1 GB of memory, and removes a device, a folder and an account. It then
// does that again, with a restart before the removals.
import exec
import ./built_server { Project, expect_room, fill_memory, new_project, remove, start_with_memory }

// `device` is the first owner's first.
fn remove_three(projects: [Project], device: Str) {
  remove(projects[0].owner, "/folders/{projects[0].folder}/devices/{device}")
  remove(projects[1].owner, "/folders/{projects[1].folder}")
  remove(projects[2].owner, "/me")
  expect_room(projects[3])
}

fn main() {
  var server = start_with_memory("1G")
  early = List.filled_by(5, i => new_project("early{i}", 0))
  late = List.filled_by(5, i => new_project("late{i}", 0))
  remove_three(early, fill_memory(early)[0])

  devices = fill_memory(late)
  _ = exec.stop(server, :term, 10s)
  server = start_with_memory("1G")
  remove_three(late, devices[0])
  _ = exec.stop(server, :term, 10s)
}
