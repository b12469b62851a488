test "ordinary paths are accepted" {
  expect is_path(each("a", "src/main.c", ".git/config", "a b/...", "résumé/履歴書.txt"))
}

test "a path can't leave the folder, or be spelled in two ways" {
  expect not is_path(
    each("", "/a", "a/", "a//b", ".", "./a", "..", "a/../b", `..\a`, "a\0", "a\nb")
  )
}

test "a name has up to 255 bytes, and a path up to 1024" {
  expect is_path("n".repeat(255)) and not is_path("n".repeat(256))
  expect is_path("d/".repeat(511) + "ab") and not is_path("d/".repeat(511) + "abc")
}

test "an obstacle is the part of the path that's in use" {
  layout = Layout(["docs/a", "notes", "notes.txt"])
  expect layout.obstacle("notes/old/a") == "notes"
  expect layout.obstacle("docs") == "docs"
  expect layout.obstacle("docs/a") == "docs/a"
  expect layout.is_free(each("docs/b", "doc", "notes2/a"))
}

// "." sorts just before "/", and "0" just after it.
const tricky_paths: List<Text> = ["a", "a.", "a0", "a/a", "a./a", "a/a.", "a/a/a", "a/a0/a", "b"]
type Pick = Int where 0 <= it < 9

test "a layout agrees with comparing every pair of paths" (picks: List<Pick>) {
  var layout = Layout([]), model = List<Text>()
  for pick in picks {
    path = tricky_paths[pick]
    clashes = model.any(other => {
      other == path or other.starts_with("{path}/") or path.starts_with("{other}/")
    })

    expect layout.is_free(path) == not clashes
    if model.has(path) {
      layout.remove(path)
      model.retain(other => other != path)
    } else if not clashes {
      layout.add(path)
      model.push(path)
    }
  }
}
