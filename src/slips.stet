// Finds the *slips*, which are the paths after `--only` that must have been mistyped.
import ./listing { File, is_reached }
import ./parts { Part }

pub spec fn finds_file(typed: [u8], files: [File]) -> Bool {
  parts.plain_form(typed) == ['.'] or any file in files { is_reached(file, typed) }
}

// A "." can't have been mistyped.
fn is_slip(typed: Text, files: [File]) -> Bool {
  claim result != finds_file(typed, files)

  alone = Part { paths: [typed] }
  parts.plain(typed) != "." and not files.any(file => file.is_in(alone))
}

// Returns the paths that take in none of these files.
pub fn find(files: [File], part: Part) -> List<Text> {
  claim every typed in part.paths { result.has(typed) != finds_file(typed, files) }

  Set.of(part.paths).keys().sorted().filter(typed => is_slip(typed, files))
}
