// Removing a device, a folder, a history or an account.
import runtime
import server/scenarios { becomes_true, count_files_containing, served_routes, stored_rows, wait }
import ./clients { add_folder, content_at, try_to_enroll }
import ./setup { big, commit_files, small, with_folder }

test "removing a device, its folder or its owner shuts it out of every route at once"
    with scenarios {
  with_folder(commits: ["a=1"], (ann, folder, laptop, _) => {
    laptop.set_files("a=1, b=2")
    plan = laptop.plan()
    expect laptop.upload("2", "2").status() == 204

    (removed, route) = (each("{folder}/devices/{laptop.id}", folder, "/me"), each(0..5))
    simulate(only: [], () => {
      expect ann.delete(removed).status() == 204
      reply = match route {
        0 => laptop.submit()
        1 => laptop.upload("2", "2")
        2 => laptop.commit(plan)
        3 => laptop.download("1")
        else => laptop.finish(plan)
      }

      expect reply.status() == 401
    })
  })
}

test "a history's bytes leave the disk with its folder or its account" with scenarios {
  with_folder(commits: ["a={big}", "a={small}"], (ann, folder, _, _) => {
    wait(1m)
    expect count_files_containing(big) == 1
    expect ann.delete(each(folder, "/me")).status() == 204
    expect becomes_true(1m, () => count_files_containing(big) + count_files_containing(small) == 0)
  })
}

// This finds a new route by itself.
test "every removal works while memory is short, and its rows are swept away" with scenarios {
  set_time_limit(5m)
  with_folder((ann, folder, laptop, _) => {
    is_in_use = each(false, true)
    if is_in_use {
      for text in [big, small] { commit_files(edit laptop, "a={text}") }
      laptop.write("b", "1")
      _ = laptop.plan()
    }

    (_, pattern) = each(served_routes().filter(((method, _)) => method == "DELETE"))

    // The library holds a caller who has many idempotency keys to a lower limit.
    (has_keys, other) = (each(false, true), add_folder(ann))
    for i in 0..if has_keys { 1000 } else { 0 } {
      expect ann.with_header("idempotency-key", "{i}").delete("{other}/history").status() == 204
    }

    owner = if has_keys { ann.with_header("idempotency-key", "last") } else { ann }
    runtime.simulate_memory_shortage(true)
    expect try_to_enroll(ann, folder, "pc", "read_write").status() == 507

    address = pattern.replace("/folders/:id", folder).replace(":device", laptop.id)
    expect owner.delete(address).status() == 204
    expect becomes_true(1m, () => stored_rows("leftovers").is_empty())
  })
}
