// How the build is run. It's worked out once from the command line, and uses no ports.
import ./plan { Plan }
import ./redo

pub type Schedule =
  | one_command(Command)
  | by_stage(List<Step>)  // There's a step for each stage, in order.

pub data Command { program: Text, arguments: List<Text> }

// A stage's own command line is run, unless `--redo` leaves it out.
pub type Step = run(Text) | leave_out

// These stages are to run, and have no command line.
pub data MissingRun { names: List<Text> }

// `command` has COMMAND's words, and `named` has the names that were given to `--redo`.
pub fn Schedule.new(plan: Plan, command: [Text], named: [Text]) -> Schedule {
  require command.is_empty() or named.is_empty()

  if command.first() is some(program) {
    :one_command(Command { program, arguments: command[1..] })
  } else {
    :by_stage(steps_of(plan, redo.left_out(plan, named)))
  }
}

pub fn Schedule.leaves_out(self, stage: Size) -> Bool {
  self is :by_stage(steps) and steps.get(stage) is some(:leave_out)
}

fn steps_of(plan: Plan, left_out: [Size]) -> List<Step> {
  claim fails == any at, stage in plan.stages { stage.run is none and not left_out.has(at) }
  claim if succeeds {
    result.size == plan.stages.size and every at, step in result {
      if left_out.has(at) {
        step is :leave_out
      } else {
        step is :run(line) and plan.stages[at].run == line
      }
    }
  }

  var found = List<Step>(), lacking = List<Text>()
  for at, stage in plan.stages {
    if left_out.has(at) {
      found.push(:leave_out)
    } else if stage.run is some(line) {
      found.push(:run(line))
    } else {
      lacking.push(stage.name)
    }
  }

  if not lacking.is_empty() { fail MissingRun { names: lacking } }
  found
}
