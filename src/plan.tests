import ./fixtures { firmware, generated, input, output }

test "a source feeds every stage that lists a folder above it" {
  expect firmware().consumers_of_file("/fw/linux/net/ip.c") == [0]
  expect firmware().consumers_of_file("/fw/include/board.h") == [0, 1]
  expect firmware().consumers_of_file("/fw/linux-old/ip.c") == []
}

test "a generated file is a source only of other stages" {
  expect firmware().consumers_of_file("/fw/linux/net/ip.o") == []
  expect firmware().consumers_of_file("/fw/include/version.h") == [1]
  expect firmware().makers("/fw/include/version.h") == [0]
  expect firmware().consumers_of_file("/fw/out/apps/httpd") == [2]
}

test "an output tree inside a stage's own input isn't its source" {
  plan = Plan {
    stages: [Stage { name: "all", inputs: [input("/fw")], outputs: [output("/fw/out")] }],
  }

  expect plan.consumers_of_file("/fw/out/a.o") == []
    and plan.consumers_of_file_or_link("/fw/out") == []
  expect plan.built_from() == [[]]
}

test "a folder concerns the stages with sources in it or below it" {
  expect firmware().consumers_of_file_or_link("/fw") == [0, 1, 2]
  expect firmware().consumers_of_file_or_link("/fw/out") == [2]
  expect firmware().consumers_of_file_or_link("/fw/out/kernel") == []
}

test "a stage is built from those it names, and those that make its inputs" {
  expect firmware().built_from() == [[], [0], [0, 1]]
}

test "a stage is built from the one that generates a link on the way to its input" {
  link = each(generated("/fw/sdk"), generated("/fw", "sd?"))
  tools = Stage { name: "tools", inputs: [input("/fw/tools")], generated: [link] }
  apps = Stage {
    name: "apps",
    inputs: [Input { ..input("/opt/sdk-2/include"), links: ["/fw/sdk"] }],
  }

  expect Plan { stages: [tools, apps] }.built_from() == [[], [0]]

  declaring_it = Stage { ..apps, generated: [link] }
  expect Plan { stages: [tools, declaring_it] }.built_from() == [[], [0]]
  expect Plan { stages: [declaring_it, tools] }.built_from() == [[], []]
}

// So few names make trees and patterns that often overlap.
type Name = a | b
type Spot = List<Name> where it.size <= 3
type Spots = List<Spot> where it.size <= 2

table Wildcard | text: Str {
  no_pattern   | ""
  any_name     | "*"
  any_depth    | "**/a"
  second_level | "*/b"
  all_inside   | "*/**"
}

data DrawnStage { inputs: Spots, links: Spots, outputs: Spots, generated: List<(Spot, Wildcard)> }
  where generated.size <= 2

fn path_at(spot: [Name]) -> Text { "/fw" + spot.map(name => "/{name.name}").join("") }

fn DrawnStage.stage(self) -> Stage {
  // The links lead to an input of their own, which is far from everything else.
  linked = Input { ..input("/opt/sdk"), links: @links.map(spot => path_at(spot)) }
  var stage = Stage {
    name: "drawn",
    inputs: @inputs.map(spot => input(path_at(spot))) + [linked],
    outputs: @outputs.map(spot => output(path_at(spot))),
  }

  for (spot, wildcard) in @generated {
    stage.generated.push(generated(path_at(spot), wildcard.text))
  }

  stage
}

// Each path of up to five names.
fn all_paths() -> List<Text> {
  var paths: List<Text> = ["/fw"]
  for at in 0..31 {
    for name in Name.all { paths.push("{paths[at]}/{name.name}") }
  }

  paths
}

test "no source is missed by what's watched, by a doubt about a folder, or by what's built from what" (
  maker: DrawnStage,
  user: DrawnStage,
) {
  plan = Plan { stages: [maker.stage(), user.stage()] }
  is_built_from_maker =
    plan.built_from()[1].has(0) and Plan { stages: plan.stages.reversed() }.built_from()[0].has(1)
  for path in all_paths().filter(path => plan.consumers_of_file(path).has(1)) {
    if plan.makers(path).has(0) { expect is_built_from_maker }

    var folder = copy path
    while folder != "/" {
      folder = copy places.split(folder).0
      expect plan.needs_watch(folder)
      expect plan.consumers_of_file_or_link(folder).has(1) and plan.stages_touching(folder).has(1)
      expect plan.consumers_of_folder(folder).has(1)
    }
  }
}

test "a stage is built from an earlier one that could make an input, whatever it declares itself" (
  maker: DrawnStage,
  user: DrawnStage,
) {
  (earlier, later) = (maker.stage(), user.stage())
  is_built_from_maker = Plan { stages: [earlier, later] }.built_from()[1].has(0)
  if all_paths().any(path => earlier.generates(path, :file) and later.is_fed_by(path)) {
    expect is_built_from_maker
  }

  declaring_nothing = Stage { ..later, outputs: [], generated: [] }
  expect Plan { stages: [earlier, declaring_nothing] }.built_from()[1].has(0) == is_built_from_maker
}

test "of two stages that both declare a file, only the later is built from the other" {
  stage = Stage { name: "a", inputs: [input("/fw")], generated: [generated("/fw/version.h")] }
  expect Plan { stages: [stage, Stage { ..stage, name: "b" }] }.built_from() == [[], [0]]
}

test "a stage isn't built from a later one for files that it generates itself" {
  maker = Stage {
    name: "a",
    inputs: [input("/fw/a")],
    generated: [each(generated("/fw/b/gen/x.h"), generated("/fw/b"))],
  }

  user = Stage { name: "b", inputs: [input("/fw/b/gen")], generated: [generated("/fw/b/gen")] }
  expect Plan { stages: [user, maker] }.built_from() == [[], []]
  expect Plan { stages: [maker, user] }.consumers_of_file_or_link("/fw/b") == []
}

test "nor for a file in a generated folder among its sources" {
  maker = Stage { name: "a", inputs: [input("/fw/a")], generated: [generated("/fw/b/gen/x.h")] }
  user = Stage { name: "b", inputs: [input("/fw/b")], generated: [generated("/fw/b/gen")] }
  expect Plan { stages: [user, maker] }.built_from() == [[], []]
}

test "a stage is blind to a link's target, unless that's watched for it, made for it or ignored" {
  plan = firmware()
  expect plan.blind_to("/fw/include/link.h", Route { end: "/opt/a.h" }, :file) == [0, 1]
  expect plan.blind_to("/fw/include/link.h", Route { end: "/fw/apps/a.h" }, :file) == [0]
  expect plan.blind_to("/fw/apps/link", Route { end: "/fw/out/kernel/vmlinux" }, :file) == [1]

  expect plan.blind_to("/fw/rootfs/boot", Route { end: "/fw/out/kernel/vmlinux" }, :file) == []
  expect plan.blind_to("/fw/linux/link", Route { end: "/fw/out/kernel/vmlinux" }, :file) == []
  expect plan.blind_to("/fw/linux/link", Route { end: "/fw/docs/.git/HEAD" }, :file) == []
  expect plan.blind_to("/fw/linux/link.o", Route { end: "/opt/a.o" }, :file) == []
}

test "a stage is blind to a link on the way to a target in the same way" {
  (hop, target, blind) = each(
    ("/fw/current", "/fw/apps/a.c", true),
    ("/fw/apps/current", "/fw/apps/a.c", false),
    ("/fw/.git/current", "/fw/apps/a.c", false),
    ("/fw/current", "/fw/.git/HEAD", false),
  )

  expect firmware().blind_to("/fw/apps/link", Route { end: target, links: [hop] }, :file).has(1)
    == blind
}

test "the trees and the folders above them are watched, unless they're ignored" {
  expect firmware().needs_watch(each("/", "/fw", "/fw/out", "/fw/out/kernel/net", "/fw/linux"))
  expect not firmware().needs_watch(each("/tmp", "/fw/docs", "/fw/linux/.git/objects"))
}

test "the way down to the trees is known without listing a folder" {
  expect firmware().steps_below("/") == ["/fw"]
  expect firmware().steps_below("/fw/out") == ["/fw/out/kernel", "/fw/out/apps"]
  expect firmware().stages_touching("/fw/out/kernel/net") == [0]
}
