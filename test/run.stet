// Tries the built server on real sockets and files, with the largest listing that it allows.
import exec
import unix
import ./built_server {
  Entry, expect_refusal, big_file_bytes, largest_listing, max_files, start, submit, sync,
  enroll_devices,
}

fn main() {
  var server = start()
  devices = enroll_devices("ann", 2)
  texts = ["x".repeat(big_file_bytes)] + List.filled_by(100, i => "text {i}")
  (original, moved) = (largest_listing("old", texts), largest_listing("new", texts))
  sync(devices[0], original, texts, "upload", max_files)

  // The files are really on the disk.
  _ = exec.stop(server, :kill, 0s)
  server = start()
  sync(devices[1], [], texts, "download", max_files)
  sync(devices[1], moved, texts, "rename_stored", max_files)

  // The other device is cut off before it has renamed anything, and then skips all of it.
  _ = submit(devices[0], original)
  skip = List.filled_by(998, i => "{"d/".repeat(510)}{i.zero_pad(4)}") + ["old", "new"]
  for listed in [copy original, []] {
    if not submit(devices[0], listed, skip).steps.is_empty() { panic("a skipped path has a step") }
  }

  sync(devices[0], original, texts, "rename", max_files)
  sync(devices[0], moved, texts, "finish", 0)

  one_more = moved + [Entry { ..moved[1], path: "more" }]
  expect_refusal(devices[0], one_more, 413, "too_many_files")

  // On Windows, :term is a kill.
  stopped = exec.stop(server, :term, 10s)
  if stopped is not :exited(0) and Process.system() is not :windows {
    panic("the server didn't stop cleanly")
  }
}
