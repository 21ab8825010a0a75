import ./fixtures { firmware, input, output }
import ./plan { Stage }

test "the named stages are redone, with those built from them by `from` or by their files" {
  expect left_out(firmware(), ["kernel"]) == []  // Its version.h feeds the apps.
  expect left_out(firmware(), ["apps"]) == [0]
  expect left_out(firmware(), ["image"]) == [0, 1]
  expect left_out(firmware(), ["image", "apps", "apps"]) == [0]
  expect left_out(firmware(), []) == []
}

test "a stage is redone if it's built from a named one indirectly, or from a later one" {
  plan = Plan {
    stages: [
      Stage { name: "a", inputs: [input("/out/d")], outputs: [output("/out/a")] },
      Stage { name: "b", inputs: [], origins: [0] },
      Stage { name: "c", inputs: [input("/src")] },
      Stage { name: "d", inputs: [input("/out/a")], outputs: [output("/out/d")] },
    ],
  }

  expect left_out(plan, [each("a", "d")]) == [2]
}

test "each name that isn't a stage's is refused" {
  expect left_out(firmware(), ["kern", "apps", "Image", "kern"]) fails Mistake {
    message: "there's no stage to redo called kern, Image",
  }
}
