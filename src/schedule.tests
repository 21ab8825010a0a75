import ./fixtures { input }
import ./plan { Stage }

// Only the first stage has a command line.
fn plan_of(names: [Str]) -> Plan {
  first = Stage { name: "a", inputs: [input("/fw/linux")], run: "make a" }
  Plan { stages: [first] + names.map(name => Stage { name, inputs: [], origins: [0] }) }
}

test "each stage needs a command line, unless it's left out" {
  plan = plan_of(["b", "c"])
  expect Schedule.new(plan_of([]), [], []) == :by_stage([:run("make a")])
  expect Schedule.new(plan, [], []) fails MissingRun { names: ["b", "c"] }
  expect Schedule.new(plan, [], ["c"]) fails MissingRun { names: ["c"] }
  expect steps_of(plan, [1, 2]) == [:run("make a"), :leave_out, :leave_out]
}

test "with a COMMAND, none needs one" {
  expect Schedule.new(plan_of(["b"]), ["make", "-j4"], [])
    == :one_command(Command { program: "make", arguments: ["-j4"] })
}
