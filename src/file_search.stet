// Finds the files that an argument names, and tells when two paths reach the same one.
import file_details
import io

fn is_hidden(name: Str) -> Bool { name.starts_with(".") or name.contains("/.") }

pub fn is_folder(path: Path) -> Bool { io.stat(path)?.kind == :folder }

// `listed_as` is the real path of the folder that was searched, and then the file's name below it.
// A file that was named has none, since the folder that it's in may not be looked at.
pub type Found { pub readonly path: Path, listed_as: Text? }

// Returns the files in a folder and below it, in order of name, or the path itself if it's a file.
pub fn files_at(path: Path) -> List<Found> {
  if not is_folder(path) { return [Found { path, listed_as: none }] }
  folder = io.real_path(path)
  io
    .walk(path, enter: below => not is_hidden(below))
    .filter(entry => entry.stat.kind is :file | :link and not is_hidden(entry.name))
    .map(entry => Found { path: entry.path, listed_as: "{folder}/{entry.name}" })
}

data Inode { device: Int, number: Int }

pub type Key = path(Text) | inode(Inode) | link(Inode, target: Text)

// This is the whole rule for "has this been read?": two finds count as one if they share a key.
pub fn Found.keys(self, is_junit: Bool) -> List<Key> {
  // A path that's spelled the same is always the same file.
  spelling = Key.path(@path.display())
  details = file_details.metadata(@path, follow: false) else return [spelling]
  inode = Inode { device: details.device, number: details.inode }

  // A store may keep one copy of several tests' equal outputs, and link to it. So a plain file
  // isn't known by its inode, which its hard links have too, and a link isn't known by its target
  // alone.
  if details.kind == :file { return [spelling, :path(io.real_path(@path))] }

  // `cp -al` gives a link's inode to a twin, which may lead to another file. Twins that lead to the
  // same report count once, so that no spelling can make a report look like two platforms.
  if is_junit and details.kind == :link and target_of(@path) is some(target) {
    return [spelling, :link(inode, target)]
  }

  // Any other link, or a pipe, is known by its inode if it has no twin.
  if details.links == 1 { return [spelling, :inode(inode)] }

  // Twins among plain outputs are each a test's failure, and only their paths tell them apart. One
  // that's named in two ways counts twice, which is better than losing a failure.
  if @listed_as is some(listed) { [spelling, :path(listed)] } else { [spelling] }
}

// A descriptor such as /dev/fd/3 is a link that may lead to nothing that has a path.
fn target_of(link: Path) -> Text? {
  io.real_path(link) catch io.Error { reason: :missing, .. } { none }
}
