test "a folder holds itself and what's below it, but not a longer name" {
  expect below("/src", "/src") == "" and below("/src", "/src/a/b.c") == "a/b.c"
  expect below("/", "/src") == "src" and below("/", "/") == ""
  expect not is_within("/src2/a.c", "/src") and not is_within("/", "/src")
}

test "splitting undoes joining" {
  folder = each("/", "/src", "/src/a")
  expect split(join(folder, "b.c")) == (folder, "b.c")
}

test "a pattern covers its matches and what's inside them" {
  place = Place.matching("/fw", "**/.git")
  expect place.covers("/fw/.git", :file) and place.covers("/fw/linux/.git/objects/ab", :file)
  expect not place.covers("/fw", :file) and not place.covers("/fw/.gitignore", :file)
  expect not place.covers("/other/.git", :file)
}

test "a pattern matches a folder unless it has `*.` in its last name" {
  (pattern, matches_folder) = each(
    ("**/*.d", false),
    (`src/{*.d,tmp}`, false),
    (`{src/*.d,tmp/a}`, false),
    ("**/init.d", true),
    ("src/*", true),
    ("src/init.*", true),
    ("src/*t.d", true),
  )

  place = Place.matching("/fw", pattern)
  expect place.covers("/fw/src/init.d", :file)
  expect place.covers("/fw/src/init.d", :folder) == matches_folder
  expect place.covers("/fw/src/init.d/rc", :file) == matches_folder
  expect Place.matching("/fw", "*.d/gen").covers("/fw/init.d/gen", :folder)
}

test "a star matches a hidden name, but not a slash" {
  expect Place.matching("/fw", "*.cmd").covers("/fw/.main.o.cmd", :file)
  expect not Place.matching("/fw", "*.o").covers("/fw/lib/a.o", :file)
}

test "a place overlaps the folders that it may reach into" {
  expect Place.at("/fw/out").may_overlap(each("/fw", "/fw/out", "/fw/out/lib"))
  expect not Place.at("/fw/out").may_overlap("/fw/src")
  expect Place.matching("/fw", "*/gen/*.h").may_overlap(each("/", "/fw/a", "/fw/a/gen"))
  expect Place.matching("/fw", "*/gen/x*").may_overlap("/fw/a/gen/x.h")
  expect not Place.matching("/fw", "*/gen/*.h").may_overlap(each("/fw/a/lib", "/fw/a/gen/x.h"))
}
