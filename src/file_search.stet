// Finds the files that an argument names, and tells when two paths reach the same one.
import file_details
import io

fn is_hidden(name: Str) -> Bool { name.starts_with(".") or name.contains("/.") }

pub fn is_folder(path: Path) -> Bool { io.stat(path)?.kind == :folder }

// `place` is the path below its folder's real one. If the file was named, it's the path as given,
// since the folder that it's in may not be looked at.
pub data Found { path: Path, place: Text }

// Returns the files in a folder and below it, in order of name, or the path itself if it's a file.
pub fn files_at(path: Path) -> List<Found> {
  if not is_folder(path) { return [Found { path, place: path.display() }] }
  folder = io.real_path(path)
  io
    .walk(path, enter: below => not is_hidden(below))
    .filter(entry => entry.stat.kind is :file | :link and not is_hidden(entry.name))
    .map(entry => Found { path: entry.path, place: "{folder}/{entry.name}" })
}

// Returns the same text however the path is spelled. A link to a file is a failure of its own,
// since a store may keep one copy of several tests' equal outputs.
pub fn identity(file: Found) -> Text {
  details = file_details.metadata(file.path, follow: false) else return file.place
  if details.kind == :file { return io.real_path(file.path) }

  // `cp -al` gives a link's inode to another link.
  if details.links == 1 { "{details.device}:{details.inode}" } else { file.place }
}

// A link is a report of its own, but only one, however its path is spelled. Its inode alone won't
// do, since `cp -al` gives that to a link in another folder, which may lead to another report.
pub fn report_identity(file: Found) -> Text {
  link = file_details.metadata(file.path, follow: false) else return identity(file)
  if link.kind != :link { return identity(file) }

  // A descriptor such as /dev/fd/3 may lead to nothing that has a path.
  target = io.real_path(file.path) catch io.Error { reason: :missing, .. } { return identity(file) }
  "{link.device}:{link.inode} -> {target}"
}
