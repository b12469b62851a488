// Makes removals on a server whose memory is full, where they have the least room: with the longest
// paths to sweep away, and while the store fails to rewrite its journal. README.md says how to run
// this.
import exec
import io
import settings
import tasks
import web
import ../test/built_server {
  Entry, Project, add_project, enroll, fill_memory, new_project, remove, start_with_memory, sync,
}

const longest_paths = 7800  // A listing has room for little more.

// Commits the longest paths three times, each time with new names and contents. Its device is then
// removed, so that only a sweep of the folder can make room.
fn project_of_longest_paths(owner_name: Str) -> Project {
  project = new_project(owner_name, 0)
  device = enroll(project.owner, project.folder, "pc") else panic("the server is full")
  for round in 0..3 {
    texts = List.filled_by(longest_paths, i => "{round}.{i}")
    files = texts.map(text => {
      path = List.filled(5, text.pad_start(204, 'x')).join("/")
      Entry(path, text)
    })

    sync(device.client, files, texts, "upload", longest_paths)
  }

  remove(project.owner, "/folders/{project.folder}/devices/{device.id}")
  project
}

// Devices that hold nothing, so that memory stays full while they're removed.
fn idle_devices(owner: web.Client) -> List<Url> {
  var addresses = List<Url>()
  for _ in 0..19 {
    folder = add_project(owner, 0).folder
    for _ in 0..20 {
      device = enroll(owner, folder, "idle") else panic("the server is full")
      addresses.push("/folders/{folder}/devices/{device.id}")
    }
  }

  addresses
}

fn restart(edit server: exec.Child, memory: Setting) {
  _ = exec.stop(server, :term, 10s)
  server = start_with_memory(memory)
}

// The last listing that's accepted may go a little past the limit. Lowering it is a sure way to
// be there.
fn overfill(edit server: exec.Child, fillers: [Project]) {
  restart(edit server, "1G")
  _ = fill_memory(fillers)
  restart(edit server, "950M")
}

fn files_on_disk() -> Int {
  data = settings.path("DATA") else panic("DATA isn't set")
  io.list_names("{data}/blobs").size
}

// A content leaves the disk with its last row, which shows that the sweep got through them.
fn expect_swept(owner: web.Client, address: Url, contents: Int) {
  left = files_on_disk() - contents
  remove(owner, address)
  for _ in 0..60 {
    if files_on_disk() == left { return }
    _ = Timer.sleep(1s)
  }

  panic("what was removed wasn't swept away")
}

fn main() {
  var server = start_with_memory("1G")
  fillers = List.filled_by(10, i => new_project("filler{i}", 0))
  idle = fillers.map(project => idle_devices(project.owner))
  (ann, bo) = (project_of_longest_paths("ann"), project_of_longest_paths("bo"))

  overfill(edit server, fillers)
  expect_swept(ann.owner, "/folders/{ann.folder}", 3 * longest_paths)
  overfill(edit server, fillers)
  expect_swept(bo.owner, "/folders/{bo.folder}/history", 2 * longest_paths)
  overfill(edit server, fillers)
  expect_swept(bo.owner, "/me", longest_paths)

  // The rewrite comes a minute after a start. In about half of all runs, it stops one of these.
  overfill(edit server, fillers)
  _ = Timer.sleep(59500ms)
  _ = tasks.map_index(
    fillers.size,
    i => for address in idle[i] { remove(fillers[i].owner, address) },
  )
  _ = exec.stop(server, :term, 10s)
}
