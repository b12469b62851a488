// Has one owner list all the files that the default limits allow, on a server with 2 GB of memory.
import exec
import ./built_server {
  Entry, enroll_devices, expect_refusal, max_files, start_with_memory, submit, sync,
}

fn new_files(device: Int) -> List<Entry> {
  List.filled_by(max_files, i => {
    path = "{device.zero_pad(2)}/{i.zero_pad(151)}"
    Entry(path, text: path)
  })
}

fn main() {
  var server = start_with_memory("2G")
  devices = enroll_devices("ann", 11)
  for i in 0..10 { _ = submit(devices[i], new_files(i)) }
  expect_refusal(devices[10], new_files(10), 403, "too_many_paths")

  file = Entry("a", "hello")
  sync(enroll_devices("bob", 1)[0], [file], ["hello"], "upload", 1)
  _ = exec.stop(server, :term, 10s)
}
