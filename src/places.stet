// Paths, and the parts of the file tree that the list of stages names. Every path here is
// absolute, and has no `.` or `..` in it and no slash at its end, unless it's `/`.
import glob

// Returns the part of `path` that's below `folder`, which is empty if they're the same.
pub fn below(folder: Str, path: Str) -> Str? {
  rest = try path.strip_prefix(folder)
  if rest.is_empty() or folder == "/" { rest } else { rest.strip_prefix("/") }
}

pub fn is_within(path: Str, folder: Str) -> Bool {
  // A longer name isn't inside a shorter one, as /src2 isn't inside /src.
  claim result
    == (path.starts_with(folder)
      and (folder == "/" or path.size == folder.size or path.get(folder.size) == '/'))

  below(folder, path) is not none
}

pub fn join(folder: Str, name: Str) -> Text {
  if folder == "/" { "/{name}" } else { "{folder}/{name}" }
}

// The root is its own parent.
pub fn split(path: Str) -> (Str, Str) {
  (parent, name) = path.cut_last('/')
  (if parent.is_empty() { "/" } else { parent }, name else panic("the path is absolute"))
}

// A symbolic link counts as a file, wherever it leads.
pub type Kind = file | folder

// Where a path leads, and the links on the way there.
pub data Route { end: Text, links: List<Text> = [] }

// A file or folder, or what a pattern matches below a folder, along with everything inside.
pub type Place {
  pub readonly base: Text,
  pattern_text: Text = "",
  pattern: glob.Pattern? = none,
  matches_folders: Bool = true,
}

pub fn Place.at(path: Str) -> Place { Place { base: path } }

pub fn Place.matching(base: Str, pattern_text: Str) -> Place {
  // Without the "./", a pattern that has no slash would match at any depth.
  options = glob.Options {}
  pattern = glob.Pattern.read("./{pattern_text}", options)

  // Braces can hold slashes, and so several last names.
  choices = glob.expand_braces(pattern_text, options.max_expanded_bytes)
    else panic("reading the pattern has expanded it")
  matches_folders = not choices.any(choice => split("/{choice}").1.contains("*."))
  Place { base, pattern_text, pattern, matches_folders }
}

pub fn Place.is_same_as(self, other: Place) -> Bool {
  @base == other.base and @pattern_text == other.pattern_text
}

// What covers a folder would also cover a file of that name.
pub fn Place.covers(self, path: Str, kind: Kind) -> Bool {
  var rest = below(@base, path) else return false
  pattern = @pattern else return true
  if not @matches_folders {
    return kind is :file and not rest.is_empty() and pattern.matches(rest)
  }

  while not rest.is_empty() {
    if pattern.matches(rest) { return true }
    (parent, some(_)) = rest.cut_last('/') else break
    rest = parent
  }

  false
}

// A pattern such as gen/** covers all that's in a folder, though not the folder's own name, which
// could be a file's.
pub fn Place.covers_all_in(self, folder: Str) -> Bool {
  ends_in_any_name = @pattern_text.split('/').last() is some("*" | "**")
  @covers(folder, :folder) or (ends_in_any_name and @covers(join(folder, "any"), :folder))
}

// Returns false only if this covers nothing at or below `folder`.
pub fn Place.may_overlap(self, folder: Str) -> Bool {
  if is_within(@base, folder) or @covers(folder, :folder) { return true }
  @pattern is some(pattern)
    and below(@base, folder) is some(rest)
    and pattern.may_match_inside(rest)
}
