// The image is built from the kernel and the packages, and both of those from the toolchain.
const firmware: List<List<Size>> = [[], [0], [0], [1, 2]]

fn finding(cause: Cause, stages: [Size]) -> Finding { Finding { cause, path: "/a.c", stages } }

test "a build with no findings is clean" {
  expect judge(firmware, []) == Judgment { verdict: :clean, repeat: [] }
}

test "a late edit taints its stage and those built from it" {
  expect judge(firmware, [finding(:late_edit, [1])]) == Judgment { verdict: :mixed, repeat: [1, 3] }
  expect judge(firmware, [finding(:late_edit, [0])]).repeat == [0, 1, 2, 3]
}

test "every other cause leaves the verdict unknown" {
  cause = each(Cause.all.filter(cause => cause is not :late_edit))
  expect judge(firmware, [finding(cause, [2])]) == Judgment { verdict: :unknown, repeat: [2, 3] }
}

test "a mixed build also repeats the stages that are only in doubt" {
  expect judge(firmware, [finding(:writable_late, [2]), finding(:late_edit, [1])])
    == Judgment { verdict: :mixed, repeat: [1, 2, 3] }
}

test "stages that are built from each other are each repeated once" {
  expect judge([[1], [0, 1], []], [finding(:late_edit, [1, 1])]).repeat == [1, 0]
}

test "an unfinished stage is repeated with those built from it, and leaves the verdict alone" {
  expect judge(firmware, []).with_unfinished(firmware, [1])
    == Judgment { verdict: :clean, repeat: [1, 3] }
  expect judge(firmware, [finding(:late_edit, [1])]).with_unfinished(firmware, [2, 3])
    == Judgment { verdict: :mixed, repeat: [1, 3, 2] }
}

test "only a late edit taints, and it reaches the stages that aren't directly built from its own" {
  expect tainted(firmware, [finding(:late_edit, [0])]) == [0, 1, 2, 3]
  expect tainted(firmware, [finding(:unopened_in_stage, [0]), finding(:late_edit, [2])]) == [2, 3]
}
