// Works out which stages `--redo` leaves out. It uses no ports.
import ./plan { Plan }
import ./stages_file { Mistake }
import ./verdict

// The stage is named, or is built from one that is, directly or not. That is, no list can have the
// named stages and whatever is built from its own without having this one.
pub spec fn is_asked_for(plan: Plan, names: [Text], stage: Size) -> Bool {
  every stages: [Size] {
    has_named = every at, each in plan.stages {
      if names.has(each.name) { stages.has(at) }
    }

    if has_named and verdict.is_closed(plan.built_from(), stages) { stages.has(stage) }
  }
}

// The stages that are neither named nor built from one that is. With no names, every stage runs.
pub fn left_out(plan: Plan, names: [Text]) -> List<Size> {
  claim fails == any name in names {
    every stage in plan.stages { stage.name != name }
  }

  claim if names.is_empty() { succeeds and result.is_empty() }

  // Nothing runs that wasn't asked for.
  claim if succeeds and not names.is_empty() {
    every stage in 0..plan.stages.size { result.has(stage) or is_asked_for(plan, names, stage) }
  }

  // No stage is left out if it's named, or if one that it's built from is to be built again.
  claim if succeeds {
    every stage in result {
      stage < plan.stages.size
        and not names.has(plan.stages[stage].name)
        and every origin in plan.built_from()[stage] {
          origin >= plan.stages.size or result.has(origin)
        }
    }
  }

  if names.is_empty() { return [] }
  unknown = names.filter(name => not plan.stages.any(stage => stage.name == name))
  if not unknown.is_empty() {
    fail Mistake { message: "there's no stage to redo called {Set.of(unknown).keys().join(", ")}" }
  }

  named = plan.all_stages().filter(stage => names.has(plan.stages[stage].name))
  to_run = verdict.with_dependents(plan.built_from(), named)
  plan.all_stages().filter(stage => not to_run.has(stage))
}
