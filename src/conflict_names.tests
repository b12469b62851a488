fn namer_beside(in_use: [Text]) -> Namer { Namer("laptop", [Layout(in_use)]) }

fn copy_of(path: Str) -> Text {
  var namer = namer_beside([])
  namer.path_for(path, path)
}

test "a copy is beside the file, and keeps its extension" {
  expect copy_of("docs/report.txt") == "docs/report (conflict from laptop).txt"
  expect copy_of("v1.2/Makefile") == "v1.2/Makefile (conflict from laptop)"
  expect copy_of(".profile") == ".profile (conflict from laptop)"
}

test "a copy is numbered if a file or a folder has its name" {
  var namer = namer_beside(["a (conflict from laptop).c", "a (conflict from laptop 2).c/inner"])
  expect namer.path_for("a.c", "a.c") == "a (conflict from laptop 3).c"
}

test "the files of a folder stay together" {
  var namer = namer_beside([])
  expect namer.path_for("v1.2/a.c", "v1.2") == "v1.2 (conflict from laptop)/a.c"
  expect namer.path_for("v1.2/b/c.c", "v1.2") == "v1.2 (conflict from laptop)/b/c.c"
}

test "long names are cut, and still get different copies" {
  var namer = Namer("d".repeat(64), [])
  long = each("é".repeat(120), "x." + "y".repeat(238))
  copies = ["1", "2"].map(digit => namer.path_for("{long}{digit}.txt", "{long}{digit}.txt"))
  expect copies[0] != copies[1]
  expect copies.all(path => paths.is_path(path) and path.ends_with(").txt"))
}

test "a copy whose path would be too long goes to the top of the folder" {
  deep = "d/".repeat(509) + "a.txt"
  var namer = namer_beside([])
  expect namer.path_for(deep, each(deep[..], "d")) == "a (conflict from laptop).txt"
}

test "a device's name is safe in a file's" {
  expect DeviceName.of("Zoë's laptop") is not none
  expect DeviceName.of(each("", "a/b", `a\b`, "a:b", "a\nb", "n".repeat(65))) is none
}
