// What scenes start from. A scene runs the real server on a simulated network, disk and clock.
import server/scenarios { TestClient, count_files_containing, run_command }
import ../main
import ./clients { add_folder, sign_up }
import ./fake_devices { FakeDevice, enroll }

pub const big = "b".repeat(900)
pub const small = "s".repeat(200)

pub fn with_server(scenario: fn()) { with_settings([], scenario) }

pub fn with_settings(settings: [Str], scenario: fn()) {
  scenarios.run(main.main, settings: settings, scenario)
}

// Expects the server to name this setting, and to stop before it has touched its data.
pub fn expect_no_start(name: Str, value: Str) {
  scenarios.run(main.main, autostart: false, () => {
    ended = run_command("PORT=8090 DATA=data {name}='{value}'")
    expect ended.exit_code == 2 and ended.stderr.contains(name)
    expect count_files_containing("") == 0
    if name == "JOIN_CODE" { expect not ended.stderr.contains(value) }
  })
}

// Runs a scene with Ann, her folder's address, and a laptop and a desktop that can write to it. The
// laptop has committed each of `commits` in turn, and the desktop has received them.
pub fn with_folder(
  settings: [Str] = [],
  commits: [Str] = [],
  scenario: fn(TestClient, Str, edit FakeDevice, edit FakeDevice),
) {
  with_settings(settings, () => {
    ann = sign_up("ann")
    folder = add_folder(ann)
    var laptop = enroll(ann, folder, "laptop"), desktop = enroll(ann, folder, "desktop")
    for files in commits {
      commit_files(edit laptop, files)
      _ = desktop.sync()
      expect desktop.has_just(files)
    }

    scenario(ann, folder, edit laptop, edit desktop)
  })
}

pub fn commit_files(edit device: FakeDevice, files: Str) {
  device.set_files(files)
  expect device.sync().contains("commit")
}

// Syncs the devices in this order, and then expects them both to have just these files.
pub fn expect_after_syncs(edit first: FakeDevice, edit second: FakeDevice, files: Str) {
  _ = first.sync()
  _ = second.sync()
  _ = first.sync()
  expect first.has_just(files) and second.has_just(files)
  expect first.sync() == "" and second.sync() == ""
}
