// Has two devices change every file of the largest folder between syncs, in each pair of ways. No
// folder that's within the limits may be refused. README.md says how to run this.
import exec
import web
import ../test/built_server { largest_listing, max_files, start, submit, sync, enroll_devices }

type Act = keep | rename | edit_all

// How often the folder has been renamed, and its files edited.
data Folder { renames: Int = 0, edits: Int = 0 }

fn Folder.after(self, act: Act) -> Folder {
  match act {
    :keep => self
    :rename => Folder { ..self, renames: @renames + 1 }
    :edit_all => Folder { ..self, edits: @edits + 1 }
  }
}

// Every file has its own text, so that an edit can follow its rename.
fn Folder.texts(self) -> List<Text> { List.filled_by(max_files, i => "{@edits}.{i}") }

fn Folder.sync(self, device: web.Client, action: Str, count: Int) {
  texts = @texts()
  sync(device, largest_listing("v{@renames}", texts), texts, action, count)
}

// Syncs a device that has done this to `base`, and checks what its plan stores.
fn sync_act(device: web.Client, base: Folder, act: Act) {
  // The most is written when a plan replaces one that wanted other uploads.
  if act is :edit_all {
    _ = submit(device, largest_listing("v{base.renames}", Folder { edits: -1 }.texts()))
  }

  (action, count) = match act {
    :keep => ("commit", 0)
    :rename => ("rename_stored", max_files)
    :edit_all => ("upload", max_files)
  }

  base.after(act).sync(device, action, count)
}

fn main() {
  var server = start(), base = Folder {}
  [laptop, desktop] = enroll_devices("ann", 2) else panic("there are two devices")
  base.sync(laptop, "upload", max_files)
  base.sync(desktop, "finish", 0)

  for first in Act.all {
    for second in Act.all {
      Console.print("{first.name}, then {second.name}")
      sync_act(laptop, base, first)
      base = if second == first {
        base.after(first)
      } else {
        sync_act(desktop, base, second)
        base.after(first).after(second)
      }

      // Both devices now have the merged files, and so has the server.
      for device in [laptop, desktop] {
        left = submit(device, largest_listing("v{base.renames}", base.texts())).steps
        if not left.is_empty() { panic("the merge is wrong") }
      }
    }
  }

  _ = exec.stop(server, :term, 10s)
}
