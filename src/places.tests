test "a folder holds itself and what's below it, but not a longer name" {
  expect below("/src", "/src") == "" and below("/src", "/src/a/b.c") == "a/b.c"
  expect below("/", "/src") == "src" and below("/", "/") == ""
  expect not is_within("/src2/a.c", "/src") and not is_within("/", "/src")
}

test "splitting undoes joining" {
  folder = each("/", "/src", "/src/a")
  expect split(join(folder, "b.c")) == (folder, "b.c")
}

test "a pattern covers its matches and what's inside them" {
  place = Place.matching("/fw", "**/.git")
  expect place.covers("/fw/.git") and place.covers("/fw/linux/.git/objects/ab")
  expect not place.covers("/fw") and not place.covers("/fw/.gitignore")
  expect not place.covers("/other/.git")
}

test "a star matches a hidden name, but not a slash" {
  expect Place.matching("/fw", "*.cmd").covers("/fw/.main.o.cmd")
  expect not Place.matching("/fw", "*.o").covers("/fw/lib/a.o")
}

test "a place overlaps the folders that it may reach into" {
  expect Place.at("/fw/out").may_overlap(each("/fw", "/fw/out", "/fw/out/lib"))
  expect not Place.at("/fw/out").may_overlap("/fw/src")
  expect Place.matching("/fw", "*/gen/*.h")
    .may_overlap(each("/", "/fw/a", "/fw/a/gen", "/fw/a/gen/x.h"))
  expect not Place.matching("/fw", "*/gen/*.h").may_overlap("/fw/a/lib")
}
