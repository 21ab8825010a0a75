// Works out which stages `--redo` leaves out. It uses no ports.
import ./plan { Plan }
import ./stages_file { Mistake }
import ./verdict

// The stages that are neither named nor built from one that is. With no names, every stage runs.
pub fn left_out(plan: Plan, names: [Text]) -> List<Size> {
  if names.is_empty() { return [] }
  unknown = names.filter(name => not plan.stages.any(stage => stage.name == name))
  if not unknown.is_empty() {
    fail Mistake { message: "there's no stage to redo called {Set.of(unknown).keys().join(", ")}" }
  }

  named = plan.all_stages().filter(stage => names.has(plan.stages[stage].name))
  to_run = verdict.with_dependents(plan.built_from(), named)
  plan.all_stages().filter(stage => not to_run.has(stage))
}
