// The stages of a build, and what each path means to them.
import ./places { Kind, Place, Route, is_within }

// What was at a listed path when the list was read. The build may make a missing one into a file or
// a folder.
pub table Found | may_be_file: Bool | may_be_folder: Bool {
  file          | true              | false
  folder        | false             | true
  missing       | true              | true
}

pub data Input {
  // As it was listed, made absolute, with no link followed and any `..` left in.
  listed: Text,
  // Where that led when the list was read.
  path: Text,
  // The links on the way there. Pointing one elsewhere changes the stage's sources too.
  links: List<Text> = [],
  found: Found,
}

pub data Output { path: Text, found: Found }

pub data Generated { place: Place, found_at_base: Found }

pub data Stage {
  name: Text,
  inputs: List<Input>,
  outputs: List<Output> = [],
  generated: List<Generated> = [],
  // The stages that it's declared to be built from.
  origins: List<Size> = [],
  // The command line that builds it alone.
  run: Text? = none,
}

pub data Plan { stages: List<Stage>, ignored: List<Place> = [] }

pub fn Stage.is_fed_by(self, path: Str) -> Bool {
  @inputs.any(input => is_within(path, input.path) or input.links.has(path))
}

// Returns the first link on the way to an input that passes the test.
fn Stage.link_where(self, is_wanted: fn(Str) -> Bool) -> Str? {
  for input in @inputs {
    for link in input.links {
      if is_wanted(link) { return link }
    }
  }

  none
}

fn Stage.has_in_outputs(self, path: Str) -> Bool {
  @outputs.any(output => is_within(path, output.path))
}

pub fn Stage.generates(self, path: Str, kind: Kind) -> Bool {
  @has_in_outputs(path) or @generated.any(own => own.place.covers(path, kind))
}

pub fn Stage.has_source(self, path: Str) -> Bool {
  @is_fed_by(path) and not @generates(path, :file)
}

pub fn Stage.generates_all_in(self, folder: Str) -> Bool {
  @generates(folder, :folder) or @generated.any(own => own.place.covers_all_in(folder))
}

// Whether the folder is among this stage's inputs, and a file in it could be a source.
fn Stage.has_source_folder(self, folder: Str) -> Bool {
  @is_fed_by(folder) and not @generates_all_in(folder)
}

fn Stage.has_input_in(self, folder: Str) -> Bool {
  @inputs.any(input => {
    (is_within(input.path, folder) and not @generates(input.path, :folder))
      or input.links.any(link => is_within(link, folder) and not @generates(link, :file))
  })
}

// Whether a source of this stage could be at or below `path`.
fn Stage.has_sources_in(self, path: Str, kind: Kind) -> Bool {
  (@is_fed_by(path) and not @generates(path, kind)) or @has_input_in(path)
}

// Whether something that `other` makes could be a source of this stage. An input that was missing
// may become a file or a folder, so it's tried as both.
fn Stage.is_fed_by_stage(self, other: Stage) -> Bool {
  @inputs.any(input => {
    input.links.any(link => @takes_file_from(other, link))
      or (input.found.may_be_file and @takes_file_from(other, input.path))
  })
    or other.outputs.any(output => @has_sources_in(output.path, kind_made(output.found)))
    or other.generated.any(made => @may_take_from(made))
}

fn Stage.takes_file_from(self, other: Stage, file: Str) -> Bool {
  other.generates(file, :file) and not @generates(file, :file)
}

// Whether another stage's generated place could put a source in one of this stage's input folders.
fn Stage.may_take_from(self, made: Generated) -> Bool {
  not @generated.any(own => own.place.is_same_as(made.place))
    and not @generates(made.place.base, kind_made(made.found_at_base))
    and @inputs.any(input => {
      input.found.may_be_folder
        and made.place.may_overlap(input.path)
        and not @generates(input.path, :folder)
    })
}

// If another stage is to make a missing `a.d`, a stage that lists `*.d` is taken to declare it too.
fn kind_made(found: Found) -> Kind {
  if found.may_be_file { :file } else { :folder }
}

pub fn Plan.ignores(self, path: Str, kind: Kind) -> Bool {
  @ignored.any(place => place.covers(path, kind))
}

pub fn Plan.ignores_all_in(self, folder: Str) -> Bool {
  @ignored.any(place => place.covers_all_in(folder))
}

// The path feeds the stage, and is neither generated by it nor ignored.
pub spec fn Plan.is_source_of(self, path: Str, stage: Size) -> Bool {
  stage < @stages.size
    and @stages[stage].is_fed_by(path)
    and not @stages[stage].generates(path, :file)
    and not @ignores(path, :file)
}

// A path's consumers are the stages that a late edit there could taint directly. For a file,
// they're the stages that it's a source of.
pub fn Plan.consumers_of_file(self, path: Str) -> List<Size> {
  claim every stage in result {
    stage < @stages.size and not @stages[stage].generates(path, :file)
  }

  claim every at, stage in @stages {
    result.has(at) == (stage.is_fed_by(path) and not stage.generates(path, :file))
  }

  @stages_where(stage => stage.has_source(path))
}

// A link may stand for a folder, so this adds the stages that have an input below the path.
pub fn Plan.consumers_of_file_or_link(self, path: Str) -> List<Size> {
  @stages_where(stage => stage.has_sources_in(path, :file))
}

// The stages that could have a source anywhere in the folder.
pub fn Plan.consumers_of_folder(self, folder: Str) -> List<Size> {
  if @ignores_all_in(folder) { return [] }
  @stages_where(stage => stage.has_source_folder(folder) or stage.has_input_in(folder))
}

pub fn Plan.is_source_folder(self, folder: Str) -> Bool {
  @stages.any(stage => stage.has_source_folder(folder)) and not @ignores_all_in(folder)
}

// The stages that a link feeds, and that wouldn't notice an edit along its route. `kind` is that of
// the route's end.
pub fn Plan.blind_to(self, link: Str, route: Route, kind: Kind) -> List<Size> {
  if @ignores(route.end, kind) { return [] }
  @stages_where(stage => {
    stage.has_source(link)
      and not stage.inputs.any(input => input.links.has(link))
      and not @is_route_known_to(stage, route, kind)
  })
}

// Given an input's route as it is now, returns the link that has led it astray since the list was
// read, so that edits there wouldn't be noticed.
pub fn Plan.stray_link(self, at: Size, route: Route, kind: Kind) -> Text? {
  stage = @stages[at]
  is_seen = stage.link_where(link => is_within(route.end, link)) is none
    and @is_route_known_to(stage, route, kind)
  if is_seen or @ignores(route.end, kind) { return none }
  copy try stage.link_where(link => {
    (route.links.has(link) or is_within(route.end, link)) and not @ignores(link, :file)
  })
}

// The stage knows the route's end, and each link on the way there that isn't ignored.
fn Plan.is_route_known_to(self, stage: Stage, route: Route, kind: Kind) -> Bool {
  @is_known_to(stage, route.end, kind)
    and route.links.all(link => @ignores(link, :file) or @is_known_to(stage, link, :file))
}

// The path is watched for the stage, or is made by it or by one in its `from`.
fn Plan.is_known_to(self, stage: Stage, path: Str, kind: Kind) -> Bool {
  stage.is_fed_by(path)
    or stage.generates(path, kind)
    or stage.origins.any(origin => @stages[origin].generates(path, kind))
}

pub fn Plan.makers(self, path: Str) -> List<Size> {
  claim result.is_empty() == not any stage in @stages { stage.generates(path, :file) }

  @stages_where(stage => stage.generates(path, :file))
}

pub fn Plan.all_stages(self) -> List<Size> {
  claim every stage: Size { result.has(stage) == (stage < @stages.size) }

  @stages_where(_ => true)
}

fn Plan.stages_where(self, is_wanted: fn(Stage) -> Bool) -> List<Size> {
  var found = List<Size>()
  for at, stage in @stages {
    if is_wanted(stage) { found.push(at) }
  }

  found
}

// For each stage, those that it's declared to be built from, and those whose files feed it.
pub fn Plan.built_from(self) -> List<List<Size>> {
  claim result.size == @stages.size
  claim every at, stage in @stages {
    every origin in stage.origins { result[at].has(origin) }
  }

  List.filled_by(@stages.size, at => @stages[at].origins + @suppliers(at))
}

// The stages whose files feed this one. What an earlier stage makes is there to be used, even if
// this one declares it too.
fn Plan.suppliers(self, at: Size) -> List<Size> {
  declaring_nothing = Stage { ..@stages[at], outputs: [], generated: [] }
  @all_stages().filter(other => if other < at {
    declaring_nothing.is_fed_by_stage(@stages[other])
  } else {
    @stages[at].is_fed_by_stage(@stages[other])
  })
}

// The tops of the source and output trees.
pub fn Plan.roots(self) -> List<Str> { @stages.flat_map(stage => stage.roots()) }

fn Stage.roots(self) -> List<Str> {
  var roots = List<Str>()
  for input in @inputs { roots.push(input.path) }
  for input in @inputs {
    for link in input.links { roots.push(link) }
  }

  for output in @outputs { roots.push(output.path) }
  roots
}

pub fn Plan.is_in_tree(self, path: Str) -> Bool {
  @stages.any(stage => stage.is_fed_by(path) or stage.has_in_outputs(path))
}

// The entries of a folder that are the top of a tree, or lead to one.
pub fn Plan.steps_below(self, folder: Str) -> List<Text> {
  var steps = List<Text>()
  for root in @roots() {
    if places.below(folder, root) is some(rest) and not rest.is_empty() {
      steps.push_unique(places.join(folder, rest.cut('/').0))
    }
  }

  steps
}

// The stages that have a tree above, at or below this folder.
pub fn Plan.stages_touching(self, folder: Str) -> List<Size> {
  @stages_where(
    stage => stage.roots().any(root => is_within(root, folder) or is_within(folder, root))
  )
}

// The folders above a tree are watched too, to see its top appear, move or go.
pub fn Plan.needs_watch(self, folder: Str) -> Bool {
  (@is_in_tree(folder) or not @steps_below(folder).is_empty()) and not @ignores(folder, :folder)
}
