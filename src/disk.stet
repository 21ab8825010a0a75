// Looks at the file tree without opening any file in it, since an opening would count as a use.
import file_details
import io
import system
import unix { FileInfo }
import ./places { Kind, Route }

// The list of stages, the links in the trees and the kernel's events all name paths as text.
fn path_of(text: Str) -> Path { system.any_path(text) }

// Describes a link itself, and not its target. Returns none if nothing is there.
pub fn metadata(path: Str) -> unix.Metadata? { file_details.metadata(path_of(path), follow: false) }

pub fn is_folder(path: Str) -> Bool { metadata(path)?.kind == :folder }

// Returns none if nothing is there.
pub fn kind_of(path: Str) -> Kind? {
  found = try metadata(path)
  if found.kind is :folder { :folder } else { :file }
}

// Like `is_folder`, but only the parent's path has to be short enough.
pub fn holds_folder(parent: Str, name: Str) -> Bool {
  folder = io.Folder.open_to_read(path_of(parent))
  folder.stat(name)?.kind == :folder
}

// Returns the paths of a folder's entries, or none at all if the folder has gone.
pub fn list(folder: Str) -> List<Text> {
  names = io.list_names(path_of(folder)) catch io.Error { reason: :missing | :not_folder, .. } {
    return []
  }

  names.map(name => places.join(folder, name))
}

// Whether entries have come or gone since the folder was made, or it has gone itself. This returns
// false on a disk that keeps no times of creation, where only a listing can tell.
pub fn has_changed_since_creation(path: Str) -> Bool {
  folder = io.Folder.open_to_read(path_of(path)) catch io.Error {
    reason: :missing | :not_folder,
    ..,
  } {
    return true
  }

  match FileInfo.id_of(folder.handle) {
    :ok(identity) => {
      modified = file_details.metadata_of(folder).modified
      identity.created is some(created) and modified.to_nanos() != created
    }
    :unsupported => false
    :failed(reason) => fail folder.error("", reason)
  }
}

// Linux gives up after this many too.
const max_links = 40

// Follows `path` from the real folder `start`, as the kernel would. It needn't exist yet.
pub fn follow(start: Str, path: Str) -> Route {
  var route = Route { end: start }, names = List<Text>()
  push_names(edit route, edit names, path)
  while names.pop() is some(name) {
    if name == "" or name == "." { continue }
    if name == ".." {
      route.end = copy places.split(route.end).0
      continue
    }

    next = places.join(route.end, name)
    if metadata(next)?.kind != :link {
      route.end = next
      continue
    }

    if route.links.size == max_links { fail io.error(path_of(next), :invalid) }
    route.links.push(next)
    target = system.decode_file_name(file_details.link_target(path_of(next)))
    push_names(edit route, edit names, target)
  }

  route
}

// Follows a link, and says what's at its end, if anything. Returns none if this user can't get
// there.
pub fn route_from(link: Str) -> (Route, Kind?)? {
  {
    route = follow("/", link)
    (route, kind_of(route.end))
  } catch io.Error { reason: :invalid | :denied, .. } {
    none
  }
}

fn push_names(edit route: Route, edit names: List<Text>, path: Str) {
  if path.starts_with("/") { route.end = "/" }
  for name in reverse path.split('/').list() { names.push(name) }
}
