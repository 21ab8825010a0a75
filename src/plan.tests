import ./fixtures { firmware }
import ./places { Place }

test "a source feeds every stage that lists a folder above it" {
  expect firmware().consumers("/fw/linux/net/ip.c") == [0]
  expect firmware().consumers("/fw/include/board.h") == [0, 1]
  expect firmware().consumers("/fw/linux-old/ip.c") == []
}

test "a generated file is a source only of other stages" {
  expect firmware().consumers("/fw/linux/net/ip.o") == []
  expect firmware().consumers("/fw/include/version.h") == [1]
  expect firmware().makers("/fw/include/version.h") == [0]
  expect firmware().consumers("/fw/out/apps/httpd") == [2]
}

test "an output tree inside a stage's own input isn't its source" {
  plan = Plan { stages: [Stage { name: "all", inputs: ["/fw"], outputs: ["/fw/out"] }] }
  expect plan.consumers("/fw/out/a.o") == [] and plan.consumers_in("/fw/out") == []
  expect plan.built_from() == [[]]
}

test "a folder concerns the stages with sources in it or below it" {
  expect firmware().consumers_in("/fw") == [0, 1, 2]
  expect firmware().consumers_in("/fw/out") == [2]
  expect firmware().consumers_in("/fw/out/kernel") == []
}

test "a stage is built from those it names, and those that make its inputs" {
  expect firmware().built_from() == [[], [0], [0, 1]]
}

test "two stages that both declare a file aren't built from each other" {
  stage = Stage { name: "a", inputs: ["/fw"], generated: [Place.at("/fw/version.h")] }
  expect Plan { stages: [stage, Stage { ..stage, name: "b" }] }.built_from() == [[], []]
}

test "the trees and the folders above them are watched, unless they're ignored" {
  expect firmware().needs_watch(each("/", "/fw", "/fw/out", "/fw/out/kernel/net", "/fw/linux"))
  expect not firmware().needs_watch(each("/tmp", "/fw/docs", "/fw/linux/.git/objects"))
}

test "the way down to the trees is known without listing a folder" {
  expect firmware().steps_below("/") == ["/fw"]
  expect firmware().steps_below("/fw/out") == ["/fw/out/kernel", "/fw/out/apps"]
  expect firmware().stages_touching("/fw/out/kernel/net") == [0]
}
