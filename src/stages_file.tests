import file_details
import system { FakeDisk }
import ./stage_lists { Listed, list_of }

fn firmware_disk() -> FakeDisk {
  var fake = FakeDisk.new()
  for path in ["/fw/linux/main.c", "/fw/Makefile", "/opt/sdk-2/include/a.h"] {
    fake.files[path] = []
  }

  fake
}

with Fs, Disk, FileInfo, FileControl = firmware_disk()

fn with_stages(stages: [Listed], ignore: [Text] = []) -> Plan {
  parse("/fw", list_of(stages, ignore))
}

fn refusal(stages: [Listed], ignore: [Text] = []) -> Text { refusal_of(list_of(stages, ignore)) }

fn refusal_of(list: Str) -> Text {
  _ = parse("/fw", list) catch Mistake(found) { return found.message }
  "accepted"
}

// Most cases add one thing to this.
fn plain_stage() -> Listed { Listed { name: "a", inputs: ["linux"] } }

type PathKey = inputs | outputs | generated

fn with_path(stage: Listed, key: PathKey, path: Str) -> Listed {
  match key {
    :inputs => Listed { ..stage, inputs: [path] }
    :outputs => Listed { ..stage, outputs: [path] }
    :generated => Listed { ..stage, generated: [path] }
  }
}

test "paths start from the file's folder" {
  plan = parse(
    "/fw",
    `
      {"stages": [
        {"name": "kernel", "inputs": ["./linux/", "../fw/Makefile"], "outputs": ["out/kernel"],
         "generated": ["linux/**/*.o", "linux/config/"]},
        {"name": "image", "inputs": ["/fw/out/kernel/boot"], "from": ["kernel"]}]}
      `,
  )
  expect plan.roots() == ["/fw/linux", "/fw/Makefile", "/fw/out/kernel", "/fw/out/kernel/boot"]
  expect plan.stages[1].origins == [0]
  expect plan.makers(each("/fw/linux/a.o", "/fw/linux/net/b.o", "/fw/linux/config/c.h")) == [0]
  expect plan.consumers_of_file("/fw/linux/main.c") == [0]
}

test "an input is watched where it really is, along with the links that lead there" {
  file_details.make_symlink("../opt/sdk-2", "/fw/sdk")
  plan = with_stages([Listed { name: "apps", inputs: ["sdk/include"], generated: ["sdk/*/*.gch"] }])
  expect plan.consumers_of_file(each("/opt/sdk-2/include/a.h", "/fw/sdk")) == [0]
  expect plan.makers("/opt/sdk-2/include/a.gch") == [0]
}

test "ignoring a link doesn't ignore its target" {
  file_details.make_symlink("/opt", "/fw/linux/opt")
  plan = with_stages([plain_stage()], ignore: ["linux/opt"])
  expect plan.ignores("/fw/linux/opt", :file) and not plan.ignores("/opt", :file)
}

// The ways to name a tree after `make_links`: the real folder, and the links that lead there.
table Tree          | written: Str         | real: Str                | links: Str {
  sources           | "linux"              | "/fw/linux/"             | ""
  headers           | "linux/include"      | "/fw/linux/include/"     | ""
  linked_sources    | "current"            | "/fw/linux/"             | "current"
  linked_headers    | "./current/include/" | "/fw/linux/include/"     | "current"
  linked_twice      | "latest/include"     | "/fw/linux/include/"     | "latest current"
  other_disk        | "/disk/out"          | "/disk/out/"             | ""
  linked_disk       | "out"                | "/disk/out/"             | "out"
  on_linked_disk    | "out/apps"           | "/disk/out/apps/"        | "out"
  linked_back       | "out/include"        | "/fw/linux/include/"     | "out include"
  below_linked_back | "out/include/asm"    | "/fw/linux/include/asm/" | "out include"
}

fn make_links() {
  for path in ["/fw/linux/include/asm/io.h", "/disk/out/apps/a.o"] { Fs.write_file(path, "") }
  file_details.make_symlink("linux", "/fw/current")
  file_details.make_symlink("current", "/fw/latest")
  file_details.make_symlink("/disk/out", "/fw/out")
  file_details.make_symlink("/fw/linux/include", "/disk/out/include")
}

test "an output is refused exactly if it gets into an input by a link that the input doesn't use" {
  make_links()
  (output, input) = (each(Tree.all), each(Tree.all))
  maker = Listed { name: "a", inputs: ["/opt"], outputs: [output.written] }

  // It's no excuse that another of its inputs goes through the link.
  user = Listed { name: "b", inputs: [output.written, input.written] }
  answer = refusal(each([maker, user], [user, maker]))
  has_own_link = output.links.words().any(link => not input.links.contains(link))
  if output.real.starts_with(input.real) and has_own_link {
    expect answer.starts_with("stage a lists {output.written} in \"outputs\"")
  } else {
    expect answer == "accepted"
  }
}

test "an output that's linked to its own stage's sources is refused with advice, even if it dangles" {
  (target, input) = each(("linux", "linux"), ("linux/new", "linux"), ("Makefile", "Makefile"))
  file_details.make_symlink(system.any_path(target), "/fw/out")
  expect refusal([Listed { name: "a", inputs: ["linux", "Makefile"], outputs: ["./out"] }])
    == "stage a lists ./out in \"outputs\", but the link /fw/out leads it into the input /fw/{input}: "
      + `list the real folder, or put the link in "generated"`
}

test "a loop of links is refused" {
  file_details.make_symlink("loop", "/fw/loop")
  expect with_stages([Listed { name: "a", inputs: ["loop"] }]) fails io.Error {
    reason: :invalid,
    ..,
  }
}

test "mistakes are refused" {
  stage = plain_stage()
  expect refusal([]) == "there are no stages"
  expect refusal([stage, stage]) == "stage a is listed twice"
  expect refusal_of(`{"stages": [{"name": "a"}]}`) == `stage a needs "inputs" or "from"`
  expect refusal([Listed { name: "a", from: ["a"] }])
    == "stage a is built from a, which isn't listed before it"
  expect refusal([Listed { name: "a", inputs: ["linx"] }])
    == "stage a is fed by /fw/linx, which doesn't exist and which no stage makes"
  expect refusal([Listed { ..stage, outputs: ["."] }])
    == "stage a generates all of its own input /fw/linux"
  expect refusal([Listed { ..stage, name: "a b" }]).contains("has to be one word")
  expect refusal([Listed { name: "a", inputs: [""] }]).contains("has to be a path")
  expect refusal_of(`{"stages": [{"name": "a", "inputs": ["linux"], "form": []}]}`).contains("form")
  expect refusal([Listed { ..stage, generated: [`{1..3}`] }]).starts_with(`{1..3}: `)
  expect refusal([stage], ignore: ["l*"]) == "stage a lists /fw/linux, which is ignored"
}

test "an output tree that's ignored is refused" {
  stage = Listed { ..plain_stage(), outputs: ["out/a"] }
  expect refusal([stage], ignore: [each("out", "out/a*/", "out/a/**")])
    == "stage a lists /fw/out/a, which is ignored"
}

test "an input is refused if a pattern covers all that's in it" {
  pattern = each("linux/**", "linux/*", "**", "l*/**/*")
  expect refusal([Listed { ..plain_stage(), generated: [pattern] }])
    == "stage a generates all of its own input /fw/linux"
  expect refusal([plain_stage()], ignore: [pattern]) == "stage a lists /fw/linux, which is ignored"
}

test "an input that's a file isn't refused for a pattern about folders" {
  expect refusal([Listed { name: "a", inputs: ["Makefile"], generated: ["M*/**"] }]) == "accepted"
}

test "a tree is refused for a pattern about files only if it's a file" {
  for path in ["/fw/init.d/rc", "/fw/main.d"] { Fs.write_file(path, "") }
  name = each("init.d", "main.d", "missing.d")
  maker = Listed { ..plain_stage(), outputs: [name] }
  (generated, ignore) = each<(List<Text>, List<Text>)>((["*.d"], []), ([], ["*.d"]))
  stages = [maker, Listed { name: "b", inputs: [name], generated }]
  if name == "main.d" {
    expect with_stages(stages, ignore) fails Mistake { .. }
  } else {
    expect with_stages(stages, ignore).built_from() == [[], [0]]
  }
}

test "a pattern about files makes an input that is or may be a file, and not one that's a folder" {
  for path in ["/fw/init.d/rc", "/fw/main.d"] { Fs.write_file(path, "") }
  name = each("init.d", "main.d", "missing.d")
  maker = Listed { ..plain_stage(), generated: ["*.d"] }
  user = Listed { name: "b", inputs: [name] }
  expect with_stages([maker, user]).built_from()[1].has(0) == (name != "init.d")
  expect with_stages([user, maker]).built_from()[0].has(1) == (name != "init.d")
}

test "a stage's pattern about files covers a later stage's file, and not its folder" {
  for path in ["/fw/linux/init.d/rc", "/fw/linux/main.d"] { Fs.write_file(path, "") }
  (key, name) = (each(PathKey.outputs, :generated), each("init.d", "main.d", "missing.d"))
  user = Listed { ..plain_stage(), generated: ["**/*.d"] }
  maker = with_path(Listed { name: "b", inputs: ["/opt"] }, key, "linux/{name}")
  expect with_stages([user, maker]).built_from()[0].has(1) == (name == "init.d")
}

// One name of a pattern, and which of the names `a` and `ab` it stands for.
table Part     | text: Str | fits_a: Bool | fits_ab: Bool {
  plain        | "a"       | true         | false
  any_name     | "*"       | true         | true
  any_ending   | "a*"      | true         | true
  one_more     | "a?"      | false        | true
  alternatives | "\{a,c}"  | true         | false
}

type Parts = List<Part> where 1 <= it.size <= 3
type IsLongName = List<Bool> where 1 <= it.size <= 4

test "a pattern covers a file only as a shell would name it or a folder above it" (
  parts: Parts,
  names: IsLongName,
) {
  ending = each("", "/", "//")
  is_pattern = parts.any(part => part is not :plain)
  var is_named = names.size >= parts.size
  for at, part in parts {
    if names.get(at) is some(is_long) and not (if is_long { part.fits_ab } else { part.fits_a }) {
      is_named = false
    }
  }

  // Without a wildcard it names one thing, which may be a link to a folder.
  if is_pattern and ending != "" and names.size == parts.size { is_named = false }

  place = read_place("/fw", parts.map(part => part.text).join("/") + ending)
  file = "/fw" + names.map(is_long => if is_long { "/ab" } else { "/a" }).join("")
  expect place.covers(file, :file) == is_named
}

test "whichever key a pattern is under, it's either followed or refused" (parts: Parts) {
  pattern = "linux/" + parts.map(part => part.text).join("/")
  file = "/fw/linux" + parts.map(part => if part.fits_a { "/a" } else { "/ab" }).join("")
  Fs.write_file(file, "")
  key = each(PathKey.all)
  first = Listed { name: "first", inputs: ["Makefile"] }
  second = with_path(Listed { name: "second", from: ["first"] }, key, pattern)
  plan = with_stages([first, second]) catch Mistake(_) {
    expect key is not :generated and parts.any(part => part is not :plain)
    return
  }

  expect (if key is :inputs { plan.consumers_of_file(file) } else { plan.makers(file) }) == [1]
}

test "a stage that's fed by one file is built from another exactly if that makes the file" (
  parts: Parts,
  names: IsLongName,
) {
  file = "linux" + names.map(is_long => if is_long { "/ab" } else { "/a" }).join("")
  Fs.write_file("/fw/{file}", "")
  made = each("linux/", "linux/**/") + parts.map(part => part.text).join("/")
  maker = Listed { name: "maker", inputs: ["/opt"], generated: [made] }
  plan = with_stages([maker, Listed { name: "user", inputs: [file] }])
  expect plan.built_from()[1] == plan.makers("/fw/{file}")
}

test "an output tree can have an odd name if it exists" {
  Fs.write_file("/fw/out[1]/a.o", "")
  plan = with_stages([Listed { ..plain_stage(), outputs: ["out[1]", "out[1]/new"] }])
  expect plan.makers("/fw/out[1]/a.o") == [0]
}

test "any text is read as a place or refused" (text: PathText) {
  _ = read_place("/fw", text) catch _ { return }
}

test "a stage's command line can be left out, but can't be empty" {
  expect refusal([Listed { ..plain_stage(), run: each("", "a\0") }])
    .contains("has to be a command line")

  plan = with_stages([Listed { ..plain_stage(), run: "make a" }, Listed { name: "b", from: ["a"] }])
  expect plan.stages.map(stage => stage.run) == [some("make a"), none]
}
