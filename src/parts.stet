// The part of two folders that `--only` asks about.

// The paths are as they were typed. With none, the part is everything.
pub data Part { paths: List<Text> = [] }

// Returns a path as a listing would have it, or "." for the top.
pub fn plain(typed: Str) -> Str {
  var path = typed
  while path.strip_suffix("/") is some(rest) { path = rest }
  while path.strip_prefix("./") is some(rest) { path = rest }
  path
}

// Whether a path is at or under another.
pub fn is_within(path: Str, top: Str) -> Bool {
  top == "." or (path.strip_prefix(top) is some(rest) and (rest == "" or rest.starts_with("/")))
}

pub fn Part.takes_in(self, path: Str) -> Bool {
  @paths.is_empty() or @paths.any(typed => is_within(path, plain(typed)))
}

// Whether one of the part's paths is at or under this one.
pub fn Part.leads_into(self, folder: Str) -> Bool {
  @paths.any(typed => is_within(plain(typed), folder))
}
