// Has two devices change every file of the largest folder between syncs. README.md says how to run
// it.
import exec
import ../test/built_server { largest_listing, max_files, start, sync, two_devices }

// Every file has its own text, so that an edit can follow its rename.
fn texts_of(version: Int) -> List<Text> { List.filled_by(max_files, i => "{version}.{i}") }

fn main() {
  var server = start()
  [laptop, desktop] = two_devices() else panic("there are two devices")
  (first, edited) = (texts_of(0), texts_of(1))
  sync(laptop, largest_listing("old", first), first, "upload", max_files)
  sync(desktop, largest_listing("old", first), first, "finish", 0)

  sync(laptop, largest_listing("old", edited), edited, "upload", max_files)
  sync(desktop, largest_listing("new", first), first, "rename_stored", max_files)
  sync(desktop, largest_listing("new", edited), edited, "finish", 0)
  _ = exec.stop(server, :term, 10s)
}
