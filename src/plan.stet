// The stages of a build, and what each path means to them.
import ./places { Place, is_within }

pub data Stage {
  name: Text,
  inputs: List<Text>,
  // The inputs that were files at the start, and so have nothing inside them.
  file_inputs: List<Text> = [],
  // Pointing one of these links elsewhere changes the stage's sources too.
  links_to_inputs: List<Text> = [],
  // The inputs as they were listed, made absolute, with no link followed and any `..` left in.
  listed_inputs: List<Text> = [],
  outputs: List<Text> = [],
  generated: List<Place> = [],
  // The stages that it's declared to be built from.
  origins: List<Size> = [],
  // The command line that builds it alone.
  run: Text? = none,
}

pub data Plan { stages: List<Stage>, ignored: List<Place> = [] }

pub fn Stage.is_fed_by(self, path: Str) -> Bool {
  @inputs.any(input => is_within(path, input)) or @links_to_inputs.has(path)
}

pub fn Stage.generates(self, path: Str) -> Bool {
  @outputs.any(output => is_within(path, output)) or @generated.any(place => place.covers(path))
}

pub fn Stage.has_source(self, path: Str) -> Bool { @is_fed_by(path) and not @generates(path) }

pub fn Stage.generates_all_in(self, folder: Str) -> Bool {
  @generates(folder) or @generated.any(place => place.covers_all_in(folder))
}

// Whether the folder is among this stage's inputs, and a file in it could be a source.
fn Stage.has_source_folder(self, folder: Str) -> Bool {
  @is_fed_by(folder) and not @generates_all_in(folder)
}

fn Stage.has_input_in(self, folder: Str) -> Bool {
  (@inputs + @links_to_inputs).any(input => is_within(input, folder) and not @generates(input))
}

// Whether a source of this stage could be at or below `path`, which may be a file or a folder.
fn Stage.has_sources_in(self, path: Str) -> Bool { @has_source(path) or @has_input_in(path) }

// Whether something that `other` makes could be a source of this stage.
fn Stage.is_fed_by_stage(self, other: Stage) -> Bool {
  files = @links_to_inputs + @file_inputs
  if files.any(file => other.generates(file) and not @generates(file)) { return true }
  folders = @inputs.filter(input => not @file_inputs.has(input))
  other.outputs.any(output => @has_sources_in(output)) or other.generated.any(place => {
    not @generated.any(own => own.is_same_as(place))
      and not @generates(place.base)
      and folders.any(input => place.may_overlap(input) and not @generates(input))
  })
}

pub fn Plan.ignores(self, path: Str) -> Bool { @ignored.any(place => place.covers(path)) }

pub fn Plan.ignores_all_in(self, folder: Str) -> Bool {
  @ignored.any(place => place.covers_all_in(folder))
}

// The path feeds the stage, and is neither generated by it nor ignored.
pub spec fn Plan.is_source_of(self, path: Str, stage: Size) -> Bool {
  stage < @stages.size
    and @stages[stage].is_fed_by(path)
    and not @stages[stage].generates(path)
    and not @ignores(path)
}

// The stages that a late edit of this path taints directly.
pub fn Plan.consumers(self, path: Str) -> List<Size> {
  claim every stage in result { stage < @stages.size and not @stages[stage].generates(path) }
  claim every at, stage in @stages {
    result.has(at) == (stage.is_fed_by(path) and not stage.generates(path))
  }

  @stages_where(stage => stage.has_source(path))
}

// The stages that a late edit at or below this path could taint directly.
pub fn Plan.consumers_in(self, path: Str) -> List<Size> {
  @stages_where(stage => stage.has_sources_in(path))
}

// The same, for a path that's known to be a folder.
pub fn Plan.consumers_below(self, folder: Str) -> List<Size> {
  if @ignores_all_in(folder) { return [] }
  @stages_where(stage => stage.has_source_folder(folder) or stage.has_input_in(folder))
}

pub fn Plan.is_source_folder(self, folder: Str) -> Bool {
  @stages.any(stage => stage.has_source_folder(folder)) and not @ignores_all_in(folder)
}

// The stages that a link feeds, and for which an edit of its target, or of a link on the way there,
// wouldn't be noticed.
pub fn Plan.blind_to(self, link: Str, target: Str, via: [Text] = []) -> List<Size> {
  if @ignores(target) { return [] }
  @stages_where(stage => {
    is_known =
      @is_known_to(stage, target) and via.all(hop => @ignores(hop) or @is_known_to(stage, hop))
    stage.has_source(link) and not stage.links_to_inputs.has(link) and not is_known
  })
}

// Given where an input leads now, and by which links, returns the link that has led it astray since
// the list was read, so that edits there wouldn't be noticed.
pub fn Plan.stray_link(self, at: Size, end: Str, via: [Text]) -> Text? {
  stage = @stages[at]
  is_seen = not stage.links_to_inputs.any(link => is_within(end, link))
    and @is_known_to(stage, end)
    and via.all(hop => @ignores(hop) or @is_known_to(stage, hop))
  if is_seen or @ignores(end) { return none }
  copy try stage.links_to_inputs.first_where(link => {
    (via.has(link) or is_within(end, link)) and not @ignores(link)
  })
}

fn Plan.is_known_to(self, stage: Stage, path: Str) -> Bool {
  stage.is_fed_by(path)
    or stage.generates(path)
    or stage.origins.any(origin => @stages[origin].generates(path))
}

pub fn Plan.makers(self, path: Str) -> List<Size> {
  claim result.is_empty() == not any stage in @stages { stage.generates(path) }

  @stages_where(stage => stage.generates(path))
}

pub fn Plan.all_stages(self) -> List<Size> {
  claim every stage: Size { result.has(stage) == (stage < @stages.size) }

  @stages_where(_ => true)
}

fn Plan.stages_where(self, is_wanted: fn(Stage) -> Bool) -> List<Size> {
  var found = List<Size>()
  for at, stage in @stages {
    if is_wanted(stage) { found.push(at) }
  }

  found
}

// For each stage, those that it's declared to be built from, and those whose files feed it.
pub fn Plan.built_from(self) -> List<List<Size>> {
  claim result.size == @stages.size
  claim every at, stage in @stages {
    every origin in stage.origins { result[at].has(origin) }
  }

  @stages.map(stage => stage.origins + @stages_where(other => stage.is_fed_by_stage(other)))
}

// The tops of the source and output trees.
pub fn Plan.roots(self) -> List<Text> { @stages.flat_map(stage => stage.roots()) }

fn Stage.roots(self) -> List<Text> { @inputs + @links_to_inputs + @outputs }

pub fn Plan.is_in_tree(self, path: Str) -> Bool {
  @stages.any(
    stage => stage.is_fed_by(path) or stage.outputs.any(output => is_within(path, output))
  )
}

// The entries of a folder that are the top of a tree, or lead to one.
pub fn Plan.steps_below(self, folder: Str) -> List<Text> {
  var steps = List<Text>()
  for root in @roots() {
    if places.below(folder, root) is some(rest) and not rest.is_empty() {
      steps.push_unique(places.join(folder, rest.cut('/').0))
    }
  }

  steps
}

// The stages that have a tree above, at or below this folder.
pub fn Plan.stages_touching(self, folder: Str) -> List<Size> {
  @stages_where(
    stage => stage.roots().any(root => is_within(root, folder) or is_within(folder, root))
  )
}

// The folders above a tree are watched too, to see its top appear, move or go.
pub fn Plan.needs_watch(self, folder: Str) -> Bool {
  (@is_in_tree(folder) or not @steps_below(folder).is_empty()) and not @ignores(folder)
}
