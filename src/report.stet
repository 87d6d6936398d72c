// Writes an account as a table, with a line for each entry.
import printf
import ./entries { Entry, Site }
import ./imports
import ./matching { Matching }
import ./pairing { Label }
import ./phrases { ShownPath, Source, contrast, quote, shown_path }
import ./syntax { Syntax }
import ./tree { FileIndex, Id }
import ./versions { Versions }

pub type Report {
  pub readonly before: Source,
  pub readonly after: Source,
  stale_imports: Map<Text, imports.Place>,
  pub readonly outside: Set<FileIndex>,  // the files that aren't in the part
}

// The parameters with defaults are only for folders.
pub fn Report.new(
  versions: read Versions,
  matching: read Matching,
  old_syntaxes: [Syntax],
  new_syntaxes: [Syntax],
  labels: [Label] = [],
  take stale_imports: Map<Text, imports.Place> = Map(),
  take outside: Set<FileIndex> = Set(),
) -> Report {
  Report {
    before: Source {
      syntaxes: old_syntaxes,
      tree: versions.before.tree,
      partners: matching.in_after,
      paths: labels.map(label => shown_path(label.old_path())),
    },
    after: Source {
      syntaxes: new_syntaxes,
      tree: versions.after.tree,
      partners: matching.in_before,
      paths: labels.map(label => shown_path(label.path)),
    },
    stale_imports,
    outside,
  }
}

// A function or class that moved in or out is the part's in both versions.
fn Report.is_in_part(self, source: Source, other: Source, id: Id) -> Bool {
  if not @outside.has(source.tree.file_of(id)) { return true }

  partner = source.partners[source.tree.top_statement(id)] else return false
  not @outside.has(other.tree.file_of(partner))
}

// Whether any of these old and new nodes is in the part.
pub fn Report.touches_part(self, before: [Id], after: [Id]) -> Bool {
  claim if @outside.is_empty() { result }

  @outside.is_empty()
    or before.any(id => @is_in_part(@before, @after, id))
    or after.any(id => @is_in_part(@after, @before, id))
}

// A line in parentheses is where code would be, in the version that doesn't have it.
spec fn lines_cell(site: Site) -> [u8] {
  first = signed_decimal(site.lines.first)
  range = if site.lines.last == site.lines.first {
    first
  } else {
    first + ['-'] + signed_decimal(site.lines.last)
  }

  if site.nodes.is_empty() { ['('] + range + [')'] } else { range }
}

fn lines_text(site: Site) -> Text {
  claim result.bytes == lines_cell(site)
  claim not result.has('\n')

  range = phrases.range_text(site.lines.first, site.lines.last)
  if site.nodes.is_empty() { "({range})" } else { range }
}

// Old lines that aren't in the section's own file start with their file's path.
spec fn old_cell(entry: Entry, old_paths: [ShownPath]) -> [u8] {
  if entry.before.file != entry.after.file and old_paths.get(entry.before.file) is some(path) {
    path.bytes + [':'] + lines_cell(entry.before)
  } else {
    lines_cell(entry.before)
  }
}

fn old_text(entry: Entry, old_paths: [ShownPath]) -> Text {
  claim result.bytes == old_cell(entry, old_paths)
  claim not result.has('\n')

  lines = lines_text(entry.before)
  if entry.before.file == entry.after.file {
    lines
  } else {
    old_paths[entry.before.file] + ":" + lines
  }
}

// Names the code that came or went, and says where if its lines and scope wouldn't.
fn whole(source: Source, site: Site) -> Text {
  id = site.nodes[0]
  if site.is_branch { return "{source.branch_name(id)} and its body" }

  code = source.code(id)
  is_in_branch =
    source.tree.row(id).field is "orelse" | "finalbody" and not code.starts_with("elif ")
  position = if is_in_branch { " in {source.place(id)}" } else { source.context(id, code) }
  is_heading =
    site.nodes.size == 1 and source.tree.category(id) == :statement and code.ends_with(":")
  source.run_name(site.nodes) + (if is_heading { " and its body" } else { "" }) + position
}

// Names the code that stays while something comes or goes around it.
fn kept(source: Source, nodes: [Id]) -> Text {
  if nodes is [only] { return source.name(only) }
  statements = nodes.count(id => source.tree.is_statement(id))
  if statements > 0 {
    statements.with_noun("statement")
  } else {
    nodes.size.with_noun("expression")
  }
}

// As in ", adding 2 statements".
fn tally(verb: Str, count: Size) -> Text {
  if count == 0 { "" } else { ", {verb} {count.with_noun("statement")}" }
}

fn Report.replacement(self, before: Id, after: Id) -> Text {
  (old_outline, new_outline) = (@before.outline(before), @after.outline(after))

  // They may differ only in the part that an outline leaves out.
  (from, to) = if old_outline == new_outline {
    contrast(@before.whole_code(before), @after.whole_code(after))
  } else {
    contrast(old_outline, new_outline)
  }

  "replaced {from} with {to}{@after.context(after, @after.code(after))}"
}

fn Report.wrapping(self, before: [Id], after: Id) -> Text {
  if before is [only] and not @after.tree.is_statement(after) {
    context = @after.context(after, @after.code(after))
    return "replaced {quote(@before.code(only))} with {quote(@after.outline(after))}{context}"
  }

  "inserted {@after.name(after)} around {kept(@before, before)}"
}

fn Report.unwrapping(self, before: Id, after: [Id]) -> Text {
  if after is [only] and not @before.tree.is_statement(before) {
    code = @after.code(only)
    return "replaced {quote(@before.outline(before))} with {quote(code)}{@after.context(only, code)}"
  }

  "deleted {@before.name(before)} from around {kept(@after, after)}"
}

fn Report.change(self, before: Id, after: Id) -> Text {
  old_value = @before.tree.row(before).value
  new_value = @after.tree.row(after).value

  // A value such as an f-string's !r may be absent, and then it takes the code to show the change.
  is_absent = old_value.is_empty() or new_value.is_empty()
  shown = if is_absent { @after.whole_code(after) } else { new_value }
  (from, to) = contrast(if is_absent { @before.whole_code(before) } else { old_value }, shown)
  "changed {from} to {to}{@after.context(after, shown)}"
}

// A rename's places in one of the new files.
data Places { file: FileIndex, before: [Id], after: [Id] }

// The first is the file whose section the entry is in.
fn Report.places_by_file(self, entry: read Entry) -> List<Places> {
  var groups = List<Places>(), start = 0
  for after in entry.after.nodes.chunks_by(id => @after.tree.file_of(id)) {
    before = entry.before.nodes[start..start + after.size]
    groups.push(Places { file: @after.tree.file_of(after[0]), before, after })
    start += after.size
  }

  groups
}

fn Report.rename_lines(self, places: Places) -> Text {
  old_lines = @before.name_lines(places.before, places.file)
  "(old {old_lines}; new {@after.name_lines(places.after, places.file)})"
}

fn Report.rename(self, entry: Entry, missed: Id?) -> Text {
  groups = @places_by_file(entry)
  own = groups[0]
  old_value = @before.tree.row(own.before[0]).value
  old_name = quote(old_value)
  definition = own.before.first_where(id => @before.tree.category(id) == :definition)
  subject = if definition is some(id) { @before.name(id) } else { old_name }
  var text = "renamed {subject} to {quote(@after.tree.row(own.after[0]).value)}"
  if own.after.size > 1 { text += " in {own.after.size} places {@rename_lines(own)}" }
  if missed is some(id) {
    text += ", but {old_name} is still on {@after.name_lines([id], own.file)}"
  }

  for other in groups[1..] {
    if not @touches_part(other.before, other.after) { continue }
    text += "; also in {@after.paths[other.file]} {@rename_lines(other)}"
  }

  if @stale_imports.get(old_value) is some(place)
      and entry.before.nodes.any(id => @before.tree.defines_top_name(id)) {
    text += "; but {old_name} is still imported on {place.path}:{place.line}"
  }

  text
}

// Says where a run of moved nodes is among its new siblings.
fn Report.neighbor(self, after: [Id]) -> Text {
  if @after.tree.sibling_before(after[0]) is some(previous) {
    ", now after {@after.name(previous)}"
  } else if @after.tree.sibling_after(after[after.size - 1]) is some(next) {
    ", now before {@after.name(next)}"
  } else {
    ""
  }
}

fn Report.reordering(self, entry: Entry) -> Text {
  after = entry.after.nodes
  tree = @after.tree
  if not entry.before.is_branch {
    // A chain that moved is where its head is, even if that's new.
    return "moved {@before.run_name(entry.before.nodes)}{@neighbor(after.map(id => tree.chain_head(id)))}"
  }

  neighbor = if tree.is_elif(after[0]) {
    "after {@after.branch_name(tree.parent(after[0]))}"
  } else {
    "before {@after.branch_name(tree.branch_end(after[0]))}"
  }

  "moved {@before.branch_name(entry.before.nodes[0])}, now {neighbor}"
}

fn Report.description(self, entry: Entry) -> Text {
  before = entry.before.nodes
  after = entry.after.nodes
  match entry.action {
    :inserted => "inserted {whole(@after, entry.after)}"
    :deleted => "deleted {whole(@before, entry.before)}"
    :wrapped(added) => @wrapping(before, after[0]) + tally("adding", added)
    :unwrapped(dropped) => @unwrapping(before[0], after) + tally("dropping", dropped)
    :replaced(kept_count, dropped, added) => {
      tallies = tally("keeping", kept_count) + tally("dropping", dropped) + tally("adding", added)
      @replacement(before[0], after[0]) + tallies
    }
    :reordered => @reordering(entry)
    :moved if entry.before.file != entry.after.file and @before.tree.is_top_definition(before[0]) =>
      "moved {@before.name(before[0])} from {@before.paths[entry.before.file]}"
    :moved => {
      places = "from {@before.place(before[0])} to {@after.place(after[0])}"
      "moved {@before.run_name(before)} {places}{@neighbor(after)}"
    }
    :changed => @change(before[0], after[0])
    :renamed(missed) => @rename(entry, missed)
  }
}

fn is_head(source: Source, site: Site) -> Bool {
  site.is_branch and not source.tree.is_elif(site.nodes[0])
}

// Without this, a chain's first branch would read as a separate `if`. A move says where it went.
fn Report.position(self, entry: Entry) -> Str {
  if entry.action is :reordered | :moved { return "" }

  is_at_head = is_head(@before, entry.before) or is_head(@after, entry.after)
  if is_at_head { ", at the head of the chain" } else { "" }
}

fn Report.scope(self, entry: Entry) -> Text {
  if entry.action is :deleted | :unwrapped(_) { return @before.scope(entry.before.nodes) }

  @after.scope(entry.after.nodes.filter(id => @after.tree.file_of(id) == entry.after.file))
}

fn Report.sentence(self, entry: Entry) -> Text {
  scope = @scope(entry)
  prefix = if scope.is_empty() { "" } else { "{scope}: " }
  "{prefix}{@description(entry)}{@position(entry)}"
}

// Whether a line starts with an entry's old lines and then its new ones, with spaces after each.
spec fn is_row_for(line: [u8], entry: Entry, old_paths: [ShownPath]) -> Bool {
  any gap: Size { gap > 0 and starts_row(line, entry, old_paths, gap) }
}

spec fn starts_row(line: [u8], entry: Entry, old_paths: [ShownPath], gap: Int) -> Bool {
  (
    old_cell(entry, old_paths) + repeated_byte(' ', gap) + lines_cell(entry.after) + [' ']
  ).is_prefix_of(line)
}

fn padding(cell: Str, width: Size) -> Text {
  claim result.size >= 2 and result.bytes == repeated_byte(' ', result.size)

  " ".repeat(max(width - cell.char_count(), 0) + 2)
}

fn table_row(
  entry: Entry,
  old_paths: [ShownPath],
  old_width: Size,
  new_width: Size,
  sentence: Str,
) -> Text {
  claim is_row_for(result, entry, old_paths) and not result.has('\n')

  old_lines = old_text(entry, old_paths)
  new_lines = lines_text(entry.after)
  gap = padding(old_lines, old_width)

  // The code that a row quotes can't end it early, or control the terminal.
  row = old_lines
    + gap
    + new_lines
    + padding(new_lines, new_width)
    + printf.replace_control_chars(sentence)
  row
}

// Whether a text has a heading, and then a line for each entry in turn.
pub spec fn lists(text: [u8], entries: [Entry], old_paths: [ShownPath]) -> Bool {
  lines = text.parts('\n')
  lines.size > entries.size
    and every at, entry in entries { is_row_for(lines[at + 1], entry, old_paths) }
}

pub fn Report.listing(self, entries: [Entry]) -> Text {
  claim result.starts_with("old")
  claim lists(result, entries, @before.paths) and result.bytes.parts('\n').size == 1 + entries.size

  var old_width = "old".size, new_width = "new".size
  for entry in entries {
    old_width = max(old_width, old_text(entry, @before.paths).char_count())
    new_width = max(new_width, lines_text(entry.after).size)
  }

  var text = "old{padding("old", old_width)}new"
  for at, entry in entries {
    invariant text.starts_with("old") and text.bytes.parts('\n').size == at + 1
    invariant every done in 0..at {
      is_row_for(text.bytes.parts('\n')[done + 1], entries[done], @before.paths)
    }

    row = table_row(entry, @before.paths, old_width, new_width, @sentence(entry))
    text += "\n" + row
  }

  text
}

pub spec fn says_no_edits(text: [u8]) -> Bool { "No edits.\n".bytes.is_prefix_of(text) }

pub fn with_footer(body: Str, reformatted: Size) -> Text {
  if reformatted == 0 { return body }

  gap = if body.is_empty() { "" } else { "\n" }
  body + gap + "Only the layout or comments changed in {reformatted.with_noun("statement")}.\n"
}

pub fn Report.text(self, entries: [Entry], reformatted: Size) -> Text {
  claim says_no_edits(result) == entries.is_empty()
  claim lists(result, entries, @before.paths)

  body = if entries.is_empty() { "No edits." } else { @listing(entries) }
  with_footer(body + "\n", reformatted)
}
