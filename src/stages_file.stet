// Reads the list of stages. A mistake here could make a mixed build look clean, so it's strict.
import io
import json { Json }
import ./disk
import ./places { Place }
import ./plan { Plan, Stage }

data StagesFile is Json { stages: List<Entry>, ignore: List<PathText> = [] }

data Entry {
  name: Name,
  inputs: List<PathText> = [],
  outputs: List<PathText> = [],
  generated: List<PathText> = [],
  from: List<Text> = [],
  run: CommandLine? = none,
}

type Name = Text where is_one_word(it), "has to be one word"
type PathText = Text where not it.is_empty() and not it.has(0), "has to be a path"
type CommandLine = Text where not it.is_empty() and not it.has(0), "has to be a command line"

fn is_one_word(text: Str) -> Bool {
  not text.is_empty() and text.char_list().all(c => not c.is_space() and not c.is_unsafe_to_print())
}

pub data Mistake { message: Text }

// Paths in the file start from `folder`, which is the real path of the folder that it's in.
pub fn parse(folder: Str, contents: [u8]) -> Plan {
  file = json.decode_strict<StagesFile>(contents) catch e { fail Mistake { message: "{e}" } }
  if file.stages.is_empty() { fail Mistake { message: "there are no stages" } }

  var plan = Plan { stages: [], ignored: read_places(folder, file.ignore) }
  for entry in file.stages { plan.stages.push(read_stage(folder, entry, plan.stages)) }
  for entry in file.stages {
    for output in entry.outputs { check_output_links(folder, plan, entry.name, output) }
  }

  for stage in plan.stages { check_roots(plan, stage) }
  plan
}

// These stages are to run, and have no command line.
pub data MissingRun { names: List<Text> }

// Each stage's command line, or none for one that's left out.
pub fn command_lines(plan: Plan, left_out: [Size] = []) -> List<Text?> {
  claim fails == any at, stage in plan.stages { stage.run is none and not left_out.has(at) }
  claim if succeeds {
    result.size == plan.stages.size and every at, line in result {
      if left_out.has(at) { line is none } else { line is not none and line == plan.stages[at].run }
    }
  }

  var lines = List<Text?>(), lacking = List<Text>()
  for at, stage in plan.stages {
    if stage.run is none and not left_out.has(at) { lacking.push(stage.name) }
    lines.push(if left_out.has(at) { none } else { stage.run })
  }

  if not lacking.is_empty() { fail MissingRun { names: lacking } }
  lines
}

fn read_stage(folder: Str, entry: Entry, earlier: [Stage]) -> Stage {
  name = entry.name
  if earlier.any(stage => stage.name == name) { fail mistake(name, "is listed twice") }
  if entry.inputs.is_empty() and entry.from.is_empty() {
    fail mistake(name, "needs \"inputs\" or \"from\"")
  }

  var stage = Stage {
    name,
    inputs: [],
    generated: read_places(folder, entry.generated),
    run: entry.run,
  }

  for origin in entry.from {
    stage.origins.push(
      earlier.find_where(other => other.name == origin)
        else fail mistake(name, "is built from {origin}, which isn't listed before it")
    )
  }

  for input in entry.inputs {
    route = disk.follow(folder, input)
    stage.inputs.push(route.end)
    stage.listed_inputs.push(
      if input.starts_with("/") { input } else { places.join(folder, input) }
    )
    if is_file(route.end) { stage.file_inputs.push(route.end) }
    stage.links_to_inputs.extend(route.links)
  }

  for output in entry.outputs {
    if is_meant_as_pattern(folder, output) {
      fail mistake(name, "lists {output} in \"outputs\", but patterns go in \"generated\"")
    }

    stage.outputs.push(disk.follow(folder, output).end)
  }

  for path in stage.inputs + stage.outputs + stage.generated.map(place => place.base) {
    // A generated path may be somewhere that this user can't look yet.
    if disk.is_folder(path) catch _ { false } { stage.folders.push(path) }
  }

  stage
}

// It has a wildcard, and nothing is really called that.
fn is_meant_as_pattern(folder: Str, path: Str) -> Bool {
  names = path.split('/').list()
  last =
    names.find_last_where(name => name.find_in(pattern_characters) is not none) else return false
  disk.metadata(disk.follow(folder, names[..last + 1].join("/")).end) is none
}

// All that an output leads to counts as generated, so a link could make sources pass for outputs.
fn check_output_links(folder: Str, plan: Plan, name: Str, output: Str) {
  route = disk.follow(folder, output)
  for stage in plan.stages {
    for at, input in stage.inputs {
      if not places.is_within(route.end, input) { continue }
      links_to_input = disk.follow("/", stage.listed_inputs[at]).links
      link = route.links.first_where(each => not links_to_input.has(each)) else continue
      fail mistake(
        name,
        "lists {output} in \"outputs\", but the link {link} leads it into the input {input}: "
          + "list the real folder, or put the link in \"generated\"",
      )
    }
  }
}

fn check_roots(plan: Plan, stage: Stage) {
  for root in stage.inputs + stage.outputs {
    is_ignored = if is_file(root) { plan.ignores(root, :file) } else { plan.ignores_all_in(root) }
    if is_ignored { fail mistake(stage.name, "lists {root}, which is ignored") }
  }

  for input in stage.inputs {
    is_generated = if is_file(input) {
      stage.generates(input, :file)
    } else {
      stage.generates_all_in(input)
    }

    if is_generated {
      fail mistake(stage.name, "generates all of its own input {input}")
    }

    if plan.makers(input).is_empty() and disk.metadata(input) is none {
      fail mistake(stage.name, "is fed by {input}, which doesn't exist and which no stage makes")
    }
  }
}

// What doesn't exist yet may turn out to be a folder.
fn is_file(path: Str) -> Bool {
  disk.metadata(path) is some(found) and found.kind is not :folder
}

fn mistake(stage: Str, problem: Str) -> Mistake { Mistake { message: "stage {stage} {problem}" } }

fn read_places(folder: Str, texts: [PathText]) -> List<Place> {
  var found = List<Place>()
  for text in texts { found.push(read_place(folder, text)) }
  found
}

const pattern_characters = ascii_set(`*?[{\`)

// Links are followed up to the first name with a wildcard, or else up to the last name, so that a
// link can itself be named.
fn read_place(folder: Str, written: Str) -> Place {
  var text = copy written
  while text.size > 1 and text.ends_with("/") { text.truncate(text.size - 1) }

  wildcard = text.find_in(pattern_characters)
  at = text[..(wildcard else text.size)].find_last('/').map(slash => slash + 1) else 0
  base = disk.follow(folder, text[..at]).end
  rest = text[at..]
  if wildcard is not none {
    // As in a shell, a pattern that ends in a slash matches only folders.
    pattern = if written.ends_with("/") { "{rest}/**" } else { Text(rest) }
    Place.matching(base, pattern) catch e { fail Mistake { message: "{written}: {e}" } }
  } else if rest is "" | "." | ".." {
    Place.at(disk.follow(base, rest).end)
  } else {
    Place.at(places.join(base, rest))
  }
}
