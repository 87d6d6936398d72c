// What two folders have at each path, as disk.stet finds it, and which of it is in the part.
import ./parts { Part }

// What one folder has at a path. The name is the one to give in a message.
pub type Content = absent | file(name: Text, bytes: List<u8>) | unreadable(message: Text)

pub data File { path: Text, before: Content, after: Content }

// Whether a file is at or under a typed path, or is a subfolder above it that can't be listed.
pub spec fn is_reached(file: File, typed: [u8]) -> Bool {
  path = parts.plain_form(typed)
  is_unreadable = file.before is :unreadable(_) or file.after is :unreadable(_)
  parts.is_at_or_under(file.path, path) or (is_unreadable and parts.is_at_or_under(path, file.path))
}

// Without `--only`, every file belongs to the part.
pub spec fn belongs(file: File, part: Part) -> Bool {
  part.paths.is_empty() or any typed in part.paths { is_reached(file, typed) }
}

pub fn File.is_in(self, part: Part) -> Bool {
  claim result == belongs(self, part)

  // There's no telling what a subfolder that can't be listed has of the part.
  is_unreadable = @before is :unreadable(_) or @after is :unreadable(_)
  part.takes_in(@path) or (is_unreadable and part.leads_into(@path))
}

// Returns the files that are in the part, and the others.
pub fn split(take files: List<File>, part: Part) -> (List<File>, List<File>) {
  claim every file in old files { not belongs(file, part) or result.0.has(file) }
  claim every file in result.0 { belongs(file, part) and (old files).has(file) }

  var inside = List<File>(), outside = List<File>()
  for file in take files {
    if file.is_in(part) { inside.push(file) } else { outside.push(file) }
  }

  (inside, outside)
}
