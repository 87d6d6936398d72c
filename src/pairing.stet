// The pairs of files that differ between two folders.
import system
import ./compare { Parsed }

pub type Fate = edited | added | deleted

// What a section's heading says. The path is the new one, unless the file was deleted.
pub data Label { path: Text, fate: Fate }

// The version that a file doesn't have is an empty one.
pub data Pair { label: Label, before: Parsed, after: Parsed }

// What to sort paths by. A name that isn't UTF-8 goes by its real bytes.
pub fn path_order(path: Str) -> List<u8> { system.raw_name_bytes(path) }
