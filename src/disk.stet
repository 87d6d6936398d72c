// Finds and reads the Python files in two folders.
import cli
import file_details
import io
import ./listing { Content, File }

// Any trouble with the path is left for whatever reads it to report.
pub fn is_folder(path: Path) -> Bool {
  stat = io.stat(path) catch _ { return false }
  stat?.kind == :folder
}

// Returns none for a link to a folder.
fn read_file(link_or_file: Path) -> List<u8>? {
  // `git difftool -d` fills a folder with links to the working tree.
  path = link_or_file.any_links()
  kind = io.stat(path)?.kind
  if kind == :folder { return none }

  // Reading a pipe could take forever.
  if kind is some(other) and other != :file { fail io.error(path, :not_file) }
  io.read(path)
}

// Maps each path below a folder to what's there. Unlike `io.walk`, this goes on past one name that
// can't be looked up.
fn read_folder(top: cli.File) -> Map<Text, Content> {
  var contents = Map<Text, Content>(), pending = io.list_names(top.path())
  while pending.pop() is some(below) {
    path = top.path().inside(below) else panic("a listing has plain names")
    name = "{top.text().trim_suffix("/")}/{below}"
    is_hidden = (below.cut_last('/').1 else below).starts_with(".")
    is_python = below.ends_with(".py")
    if is_hidden and not is_python { continue }

    {
      if file_details.metadata(path, follow: false)?.kind == :folder {
        if not is_hidden {
          pending.append(io.list_names(path).map(inner => "{below}/{inner}"))
        }
      } else if is_python and read_file(path) is some(bytes) {
        contents[below] = :file(name, bytes)
      }
    } catch e {
      contents[below] = :unreadable(io.Error { ..e, path: name }.unquoted())
    }
  }

  contents
}

// Whether a path is below one that couldn't be read. There's then no telling whether it came or
// went.
fn is_below_unreadable(path: Str, contents: Map<Text, Content>) -> Bool {
  (parent, some(_)) = path.cut_last('/') else return false
  contents.get(parent) is some(:unreadable(_)) or is_below_unreadable(parent, contents)
}

// Fails if either of them isn't a folder that can be listed.
pub fn read_folders(before: cli.File, after: cli.File) -> List<File> {
  var old_contents = read_folder(before), new_contents = read_folder(after)
  paths = Set.of(old_contents.keys() + new_contents.keys()).filter(path => {
    not is_below_unreadable(path, old_contents) and not is_below_unreadable(path, new_contents)
  })

  paths.map(path => File {
    path,
    before: old_contents.swap_remove(path) else :absent,
    after: new_contents.swap_remove(path) else :absent,
  })
}
