// The part of two folders that `--only` asks about.

// The paths are as they were typed. With none, the part is everything.
pub data Part { paths: List<Text> = [] }

// A trailing "/" or a leading "./" makes no difference.
pub spec fn plain_form(typed: [u8]) -> [u8] {
  if typed.last() == '/' { return plain_form(typed[..typed.size - 1]) }
  if "./".bytes.is_prefix_of(typed) { plain_form(typed[2..]) } else { typed }
}

// Returns a path as a listing would have it, or "." for the top.
pub fn plain(typed: Str) -> Str {
  claim result.bytes == plain_form(typed)

  var path = typed
  while (path.strip_suffix("/") else path.strip_prefix("./")) is some(rest) {
    invariant plain_form(path) == plain_form(typed)

    path = rest
  }

  path
}

pub spec fn is_at_or_under(path: [u8], top: [u8]) -> Bool {
  top == ['.'] or path == top or (top + ['/']).is_prefix_of(path)
}

fn is_within(path: Str, top: Str) -> Bool {
  claim result == is_at_or_under(path, top)

  top == "." or (path.strip_prefix(top) is some(rest) and (rest == "" or rest.starts_with("/")))
}

pub fn Part.takes_in(self, path: Str) -> Bool {
  @paths.is_empty() or @paths.any(typed => is_within(path, plain(typed)))
}

// Whether one of the part's paths is at or under this one.
pub fn Part.leads_into(self, folder: Str) -> Bool {
  @paths.any(typed => is_within(plain(typed), folder))
}
