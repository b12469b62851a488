// The limit on an owner's paths.
import tasks
import server/scenarios { kill, start }
import ./clients { add_folder, is_forbidden, sign_up }
import ./fake_devices { FakeDevice, enroll }
import ./setup { with_folder }

// Empty files, which take up paths and no bytes.
fn named(names: Str) -> Text { names.words().map(name => "{name}=").join(", ") }

// Expects the device's listing to be refused, with the total that the shares have now.
fn expect_too_many_paths(device: FakeDevice, total: Int) {
  refused = device.submit()
  expect is_forbidden(refused, "too_many_paths")
  expect refused.text_at("message").contains("total {total} ")
  expect refused.text_at("message").contains("limit is 10.")
}

test "a device is refused if its owner's shares are used up, until one is freed" with scenarios {
  with_folder(["OWNER_PATHS=10"], [named("a b c d")], (ann, folder, _, desktop) => {
    third = enroll(ann, folder, "tablet", each("read_write", "read_only"))
    expect_too_many_paths(third, total: 8)
    kill()
    start([])
    expect_too_many_paths(third, total: 8)

    bo = sign_up("bo")
    var other = enroll(bo, add_folder(bo), "pc")
    other.set_files(named("a b c d e f g h i j"))
    _ = other.sync()

    expect ann.delete("{folder}/devices/{desktop.id}").status() == 204
    expect third.submit().status() == 201
  })
}

test "an owner who's at the limit on paths can make room by deleting" with scenarios {
  with_folder(["OWNER_PATHS=10"], [named("a b c d e")], (ann, _, laptop, _) => {
    var probe = enroll(ann, add_folder(ann), "probe")
    probe.set_files(named("x y"))

    laptop.set_files(named("a b c d e f"))
    expect_too_many_paths(laptop, total: 10)
    laptop.set_files(named("a b c"))
    _ = laptop.sync()
    expect_too_many_paths(probe, total: 10)
    laptop.set_files(named("a b c f"))
    _ = laptop.sync()
    expect_too_many_paths(probe, total: 9)
  })
}

test "a conflict copy counts toward a share before it's made" with scenarios {
  with_folder(["OWNER_PATHS=10"], [named("a b c d")], (ann, _, laptop, desktop) => {
    var probe = enroll(ann, add_folder(ann), "probe")
    probe.set_files(named("x y"))

    laptop.write("a", "1")
    desktop.write("a", "2")
    _ = laptop.sync()
    plan = desktop.plan()
    expect_too_many_paths(probe, total: 9)
    for step in plan.steps { expect desktop.carry_out(plan, step) }
    expect desktop.sync() == ""
    expect laptop.sync() == "download a (conflict from desktop), finish"
    expect_too_many_paths(probe, total: 10)
  })
}

test "a listing that's refused leaves the device's plan and uploads as they were" with scenarios {
  with_folder(["OWNER_PATHS=10"], (_, _, laptop, _) => {
    laptop.set_files("a=1")
    plan = laptop.plan()
    expect laptop.upload("1", "1").status() == 204

    // A path counts once for each 200 bytes, so these count six times and four times.
    (longest, long) =
      (List.filled(5, "é".repeat(100)).join("/"), List.filled(3, "x".repeat(200)).join("/"))
    laptop.set_files(named("b {longest} {long}"))
    expect_too_many_paths(laptop, total: 1)
    expect laptop.commit(plan).status() == 204
    laptop.set_files("a=1, {longest}=, {long[..600]}=")
    _ = laptop.sync()
  })
}

test "of two devices that list at once, only one gets the last of the room" with scenarios {
  with_folder(["OWNER_PATHS=10"], (ann, _, laptop, _) => {
    var racers = [copy laptop, enroll(ann, add_folder(ann), "pc")]
    for edit racer in racers { racer.set_files(named("a b c d e f")) }
    statuses = simulate(only: [], () => tasks.map_index(2, i => racers[i].submit().status()))
    expect statuses.sorted() == [201, 403]
  })
}
