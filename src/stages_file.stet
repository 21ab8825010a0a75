// Reads the list of stages. A mistake here could make a mixed build look clean, so it's strict.
import io
import json { Json }
import ./disk
import ./places { Place }
import ./plan { Found, Generated, Input, Output, Plan, Stage }

data StagesFile is Json { stages: List<Entry>, ignore: List<PathText> = [] }

data Entry {
  name: Name,
  inputs: List<PathText> = [],
  outputs: List<PathText> = [],
  generated: List<PathText> = [],
  from: List<Text> = [],
  run: CommandLine? = none,
}

type Name = Text where is_one_word(it), "has to be one word"
type PathText = Text where not it.is_empty() and not it.has(0), "has to be a path"
type CommandLine = Text where not it.is_empty() and not it.has(0), "has to be a command line"

fn is_one_word(text: Str) -> Bool {
  not text.is_empty() and text.char_list().all(c => not c.is_space() and not c.is_unsafe_to_print())
}

pub data Mistake { message: Text }

// Paths in the file start from `folder`, which is the real path of the folder that it's in.
pub fn parse(folder: Str, contents: [u8]) -> Plan {
  file = json.decode_strict<StagesFile>(contents) catch e { fail Mistake { message: "{e}" } }
  if file.stages.is_empty() { fail Mistake { message: "there are no stages" } }

  var plan = Plan { stages: [] }
  for text in file.ignore { plan.ignored.push(read_place(folder, text)) }
  for entry in file.stages { plan.stages.push(read_stage(folder, entry, plan.stages)) }
  for entry in file.stages {
    for output in entry.outputs { check_output_links(folder, plan, entry.name, output) }
  }

  for stage in plan.stages { check_roots(plan, stage) }
  plan
}

fn read_stage(folder: Str, entry: Entry, earlier: [Stage]) -> Stage {
  name = entry.name
  if earlier.any(stage => stage.name == name) { fail mistake(name, "is listed twice") }
  if entry.inputs.is_empty() and entry.from.is_empty() {
    fail mistake(name, "needs \"inputs\" or \"from\"")
  }

  var stage = Stage { name, inputs: [], run: entry.run }
  for text in entry.generated { stage.generated.push(read_generated(folder, text)) }
  for origin in entry.from {
    stage.origins.push(
      earlier.find_where(other => other.name == origin)
        else fail mistake(name, "is built from {origin}, which isn't listed before it")
    )
  }

  for text in entry.inputs { stage.inputs.push(read_input(folder, text)) }
  for text in entry.outputs { stage.outputs.push(read_output(folder, name, text)) }
  stage
}

fn read_input(folder: Str, written: Str) -> Input {
  route = disk.follow(folder, written)
  listed = if written.starts_with("/") { Text(written) } else { places.join(folder, written) }
  Input { listed, path: route.end, links: route.links, found: look_at(route.end) }
}

fn read_output(folder: Str, stage: Str, written: Str) -> Output {
  if is_meant_as_pattern(folder, written) {
    fail mistake(stage, "lists {written} in \"outputs\", but patterns go in \"generated\"")
  }

  path = disk.follow(folder, written).end
  Output { path, found: look_at(path) }
}

fn read_generated(folder: Str, written: Str) -> Generated {
  place = read_place(folder, written)

  // A generated path may be somewhere that this user can't look yet.
  Generated { place, found_at_base: look_at(place.base) catch _ { :missing } }
}

fn look_at(path: Str) -> Found {
  match disk.kind_of(path) {
    some(:file) => :file
    some(:folder) => :folder
    none => :missing
  }
}

// It has a wildcard, and nothing is really called that.
fn is_meant_as_pattern(folder: Str, path: Str) -> Bool {
  names = path.split('/').list()
  last =
    names.find_last_where(name => name.find_in(pattern_characters) is not none) else return false
  disk.metadata(disk.follow(folder, names[..last + 1].join("/")).end) is none
}

// All that an output leads to counts as generated, so a link could make sources pass for outputs.
fn check_output_links(folder: Str, plan: Plan, name: Str, output: Str) {
  route = disk.follow(folder, output)
  for stage in plan.stages {
    for input in stage.inputs {
      if not places.is_within(route.end, input.path) { continue }
      link = route.links.first_where(each => not input.links.has(each)) else continue
      fail mistake(
        name,
        "lists {output} in \"outputs\", but the link {link} leads it into the input {input.path}: "
          + "list the real folder, or put the link in \"generated\"",
      )
    }
  }
}

// A tree is refused for being ignored or generated only if nothing could be left of it. So one that
// may be a folder isn't refused for fitting a pattern for files.
fn check_roots(plan: Plan, stage: Stage) {
  for input in stage.inputs { check_not_ignored(plan, stage, input.path, input.found) }
  for output in stage.outputs { check_not_ignored(plan, stage, output.path, output.found) }
  for input in stage.inputs {
    path = input.path
    is_generated = if input.found.may_be_folder {
      stage.generates_all_in(path)
    } else {
      stage.generates(path, :file)
    }

    if is_generated {
      fail mistake(stage.name, "generates all of its own input {path}")
    }

    if input.found is :missing and plan.makers(path).is_empty() {
      fail mistake(stage.name, "is fed by {path}, which doesn't exist and which no stage makes")
    }
  }
}

fn check_not_ignored(plan: Plan, stage: Stage, path: Str, found: Found) {
  is_ignored = if found.may_be_folder {
    plan.ignores_all_in(path)
  } else {
    plan.ignores(path, :file)
  }

  if is_ignored { fail mistake(stage.name, "lists {path}, which is ignored") }
}

fn mistake(stage: Str, problem: Str) -> Mistake { Mistake { message: "stage {stage} {problem}" } }

const pattern_characters = ascii_set(`*?[{\`)

// Links are followed up to the first name with a wildcard, or else up to the last name, so that a
// link can itself be named.
fn read_place(folder: Str, written: Str) -> Place {
  var text = copy written
  while text.size > 1 and text.ends_with("/") { text.truncate(text.size - 1) }

  wildcard = text.find_in(pattern_characters)
  at = text[..(wildcard else text.size)].find_last('/').map(slash => slash + 1) else 0
  base = disk.follow(folder, text[..at]).end
  rest = text[at..]
  if wildcard is not none {
    // As in a shell, a pattern that ends in a slash matches only folders.
    pattern = if written.ends_with("/") { "{rest}/**" } else { Text(rest) }
    Place.matching(base, pattern) catch e { fail Mistake { message: "{written}: {e}" } }
  } else if rest is "" | "." | ".." {
    Place.at(disk.follow(base, rest).end)
  } else {
    Place.at(places.join(base, rest))
  }
}
