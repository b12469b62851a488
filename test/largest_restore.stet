// Wipes the largest folder and restores it, on the built server at the default limits.
import exec
import ./built_server { Entry, Restored, largest_listing, max_files, new_project, start, sync }

fn main() {
  var server = start()
  project = new_project("ann", 1)
  laptop = project.devices[0]
  texts = List.filled_by(100, i => "text {i}")
  files = largest_listing("old", texts)
  sync(laptop, files, texts, "upload", max_files)
  sync(laptop, [], texts, "delete_stored", max_files)
  if project.files_at(1) != files { panic("version 1 doesn't have its files") }

  project.expect_restore(1, Restored { version: 3, added: max_files })
  sync(laptop, [], texts, "download", max_files)
  sync(laptop, files, texts, "finish", 0)

  // With one more file, only an exact restore fits.
  sync(laptop, [Entry { ..files[0], path: "other" }], texts, "commit", 1)
  project.expect_refused_restore(3, 409, "too_many_files")
  project.expect_restore(3, Restored { version: 5, added: max_files, deleted: 1 }, exact: true)

  project.forget_history()
  project.expect_refused_restore(4, 404, "no_such_version")
  _ = exec.stop(server, :term, 10s)
}
