// The whole comparison of two folders, from their files' bytes to the text that's printed.
import ./account { FailedCheck }
import ./compare { Parsed, have_same_tree }
import ./entries { Entry }
import ./imports { Unchanged }
import ./pairing { Fate, Label, Pair, path_order }
import ./parts { Part }
import ./phrases { Source, shown_path }
import ./report { Report, says_no_edits }
import ./syntax { Node, Syntax }
import ./transfers
import ./tree { FileIndex, Tree }
import ./versions { Versions }

// What one folder has at a path. The name is the one to give in a message.
pub type Content = absent | file(name: Text, bytes: List<u8>) | unreadable(message: Text)

pub data File { path: Text, before: Content, after: Content }

// Whether a file is at or under a typed path, or is a subfolder above it that can't be listed.
spec fn is_reached(file: File, typed: [u8]) -> Bool {
  path = parts.plain_form(typed)
  is_unreadable = file.before is :unreadable(_) or file.after is :unreadable(_)
  parts.is_at_or_under(file.path, path) or (is_unreadable and parts.is_at_or_under(path, file.path))
}

// Without `--only`, every file belongs to the part.
pub spec fn belongs(file: File, part: Part) -> Bool {
  part.paths.is_empty() or any typed in part.paths { is_reached(file, typed) }
}

fn File.is_in(self, part: Part) -> Bool {
  claim result == belongs(self, part)

  // There's no telling what a subfolder that can't be listed has of the part.
  is_unreadable = @before is :unreadable(_) or @after is :unreadable(_)
  part.takes_in(@path) or (is_unreadable and part.leads_into(@path))
}

pub spec fn finds_file(typed: [u8], files: [File]) -> Bool {
  parts.plain_form(typed) == ['.'] or any file in files { is_reached(file, typed) }
}

// A "." can't have been mistyped.
fn is_slip(typed: Text, files: [File]) -> Bool {
  claim result != finds_file(typed, files)

  alone = Part { paths: [typed] }
  parts.plain(typed) != "." and not files.any(file => file.is_in(alone))
}

// Returns the paths that take in none of these files.
pub fn slips(files: [File], part: Part) -> List<Text> {
  claim every typed in part.paths { result.has(typed) != finds_file(typed, files) }

  Set.of(part.paths).keys().sorted().filter(typed => is_slip(typed, files))
}

// There's a message in `troubles` for each file that couldn't be compared.
pub data Summary { text: Text, has_edits: Bool, troubles: List<Text> }

// Whether both folders have a file, and it was found to have the same tree in each, or not to.
spec fn was_compared(file: File, are_same: Bool) -> Bool {
  file.before is :file(_, old_source)
    and file.after is :file(_, new_source)
    and any compare.parse(one) returned before {
      any compare.parse(other) returned after {
        one == old_source and other == new_source and are_same == have_same_tree(before, after)
      }
    }
}

spec fn has_same_bytes(file: File) -> Bool {
  file.before is :file(_, before) and file.after is :file(_, after) and before == after
}

pub spec fn is_unchanged(file: File) -> Bool { has_same_bytes(file) or was_compared(file, true) }

pub spec fn is_changed(file: File) -> Bool {
  file.before is :absent or file.after is :absent or was_compared(file, false)
}

fn fate_of(file: File) -> Fate {
  if file.before is :absent { :added } else if file.after is :absent { :deleted } else { :edited }
}

fn parse(content: Content, edit troubles: List<Text>) -> Parsed? {
  (name, source): (Str, [u8]) = match content {
    :absent => ("", [])
    :file(name, bytes) => (name, bytes)
    :unreadable(message) => {
      troubles.push(message)
      return none
    }
  }

  compare.parse(source) catch e {
    troubles.push(e.message_for(name))
    return none
  }
}

type Finding = same(reformatted: Size) | changed(Pair) | trouble(messages: List<Text>)

fn examine(file: File) -> Finding {
  claim if succeeds {
    match result {
      :same(_) => is_unchanged(file)
      :changed(_) => is_changed(file)
      :trouble(messages) => not messages.is_empty()
    }
  }

  // A pair with the same bytes is never trouble.
  claim if file.before is :file(_, before) and file.after is :file(_, after) and before == after {
    succeeds and result is :same(0) and compare.parse never called
  }

  if file.before is :file(_, before) and file.after is :file(_, after) and before == after {
    return :same(0)
  }

  var troubles = List<Text>()
  old_version = parse(file.before, edit troubles)
  new_version = parse(file.after, edit troubles)
  before = take old_version else return :trouble(troubles)
  after = take new_version else return :trouble(troubles)
  fate = fate_of(file)

  // A file that was only reformatted is done with here, so its trees needn't be kept.
  if fate == :edited and before.rows() == after.rows() {
    return :same(compare.summarize(before, after).reformatted)
  }

  :changed(Pair { label: Label { path: file.path, fate }, before, after })
}

// What comparing files path by path has found.
data Survey {
  pairs: List<Pair> = [],
  changed_paths: List<Text> = [],
  unchanged: List<Unchanged> = [],
  reformatted: Size = 0,
  troubles: List<Text> = [],
}

fn survey_of(files: [File]) -> Survey {
  claim if succeeds and result.troubles.is_empty() {
    every file in files { is_unchanged(file) or result.changed_paths.has(file.path) }
  }

  claim if succeeds and not result.changed_paths.is_empty() {
    any file in files { is_changed(file) }
  }

  claim if succeeds and every file in files { has_same_bytes(file) } {
    result.changed_paths.is_empty() and result.troubles.is_empty()
  }

  var survey = Survey {}
  for file in files {
    match take examine(file) {
      :same(reformatted) => {
        :file(_, source) = file.after else panic("both folders have it")
        survey.unchanged.push(Unchanged { path: file.path, source })
        survey.reformatted += reformatted
      }
      :changed(pair) => {
        survey.pairs.push(pair)
        survey.changed_paths.push(file.path)
      }
      :trouble(messages) => survey.troubles.append(messages)
    }
  }

  survey
}

// Adds the files outside the part, which its code may have come from or gone to. Their trouble and
// their reformatting don't count.
fn Survey.add_outside(edit self, files: [File]) {
  outside = survey_of(files)
  @pairs.append(take outside.pairs)
  @pairs.sort_by(pair => path_order(pair.label.path))
  @unchanged.append(take outside.unchanged)
}

// One version of all the files that differ.
data Folder { syntaxes: List<Syntax> = [], files: List<List<Node>> = [] }

fn Folder.add(edit self, take parsed: Parsed) {
  @syntaxes.push(take parsed.syntax)
  @files.push(take parsed.nodes)
}

fn heading(label: Label) -> Text {
  fate: Text = match label.fate {
    :edited => ""
    :added => " (added)"
    :deleted => " (deleted)"
    :moved(from) => " (moved from {shown_path(from)})"
  }

  "=== {shown_path(label.path)}{fate}"
}

fn sections(report: Report, labels: [Label], entries: [Entry]) -> Text {
  claim result.is_empty() or result.starts_with("=")

  by_file = entries.group_by(entry => entry.after.file)
  var text = ""
  for file, label in labels {
    own = (by_file.get(file) else []).filter(entry => {
      report.touches_part(entry.before.nodes, entry.after.nodes)
    })

    if own.is_empty() and (label.fate == :edited or report.outside.has(file)) { continue }

    if not text.is_empty() { text += "\n" }
    text += heading(label) + "\n"
    if not own.is_empty() { text += report.listing(own) + "\n" }
  }

  text
}

// Returns the part's sections, and how many of its statements in these pairs were only reformatted.
fn describe(take pairs: List<Pair>, unchanged: [Unchanged], part: Part) -> (Text, Size) {
  claim if succeeds { result.0.is_empty() or result.0.starts_with("=") }

  // No entry is printed without passing the account's checks.
  claim before sections(_, _, listed) { account.account_for returned listed }

  // Without `--only`, no entry is left out.
  claim before sections(shown, _, _) { not part.paths.is_empty() or shown.outside.is_empty() }

  var labels = List<Label>(), before = Folder {}, after = Folder {}, outside = Set<FileIndex>()
  for file, pair in take pairs {
    if not part.takes_in(pair.label.path) and not part.takes_in(pair.label.old_path()) {
      outside.add(file)
    }

    labels.push(pair.label)
    before.add(take pair.before)
    after.add(take pair.after)
  }

  versions = Versions(Tree.of_files(take before.files), Tree.of_files(take after.files))
  old_order =
    List.filled_by(labels.size, file => file).sorted_by(file => path_order(labels[file].old_path()))
  matching = transfers.match_files(versions, old_order)
  stale_imports = imports.find_stale(versions, matching, labels, unchanged)
  entries = account.account_for(versions, matching, Set.of(stale_imports.keys()))
  old_paths = labels.map(label => shown_path(label.old_path()))
  new_paths = labels.map(label => shown_path(label.path))
  report = Report {
    before: Source {
      syntaxes: before.syntaxes,
      tree: versions.before.tree,
      partners: matching.in_after,
      paths: old_paths,
    },
    after: Source {
      syntaxes: after.syntaxes,
      tree: versions.after.tree,
      partners: matching.in_before,
      paths: new_paths,
    },
    stale_imports,
    outside,
  }

  (sections(report, labels, entries), compare.count_reformatted(report, versions))
}

pub spec fn names(text: [u8], path: Str) -> Bool { text.contains(shown_path(path)) }

fn names_all(text: Str, paths: [Text]) -> Bool {
  claim if result {
    every path in paths { names(text, path) }
  }

  // Searching all of the text for each of very many paths would take long, and most are one word.
  var starts = Map<Text, Size>(), at = 0
  for word in text.split_in(ascii_set(" )\n")) {
    starts[word] = at
    at += word.size + 1
  }

  paths.all(path => {
    shown = shown_path(path)
    text.bytes[(starts.get(shown) else 0)..].contains(shown)
  })
}

// Returns the files that are in the part, and the others.
fn split(take files: List<File>, part: Part) -> (List<File>, List<File>) {
  claim every file in old files { not belongs(file, part) or result.0.has(file) }
  claim every file in result.0 { belongs(file, part) and (old files).has(file) }

  var inside = List<File>(), outside = List<File>()
  for file in take files {
    if file.is_in(part) { inside.push(file) } else { outside.push(file) }
  }

  (inside, outside)
}

pub fn summarize(take files: List<File>, part: Part) -> Summary {
  // **No file slips through.**
  claim if succeeds and result.troubles.is_empty() {
    every file in old files {
      not belongs(file, part)
        or is_unchanged(file)
        or (result.has_edits and names(result.text, file.path))
    }
  }

  claim if succeeds and result.has_edits {
    any file in old files { belongs(file, part) and is_changed(file) }
  }

  // Nothing outside the part can spoil the answer for a part that wasn't touched.
  claim if succeeds
      and every file in old files { not belongs(file, part) or has_same_bytes(file) } {
    says_no_edits(result.text)
  }

  claim if succeeds {
    says_no_edits(result.text) == (not result.has_edits and result.troubles.is_empty())
  }

  files.sort_by(file => path_order(file.path))
  (inside, outside) = split(files, part)
  var survey = survey_of(inside)
  has_edits = not survey.changed_paths.is_empty()

  // Nothing can have entered or left a part that didn't change.
  if has_edits { survey.add_outside(outside) }
  (body, count) = describe(pairing.join_moved_files(take survey.pairs), survey.unchanged, part)
  is_all_clear = not has_edits and survey.troubles.is_empty()
  text =
    report.with_footer(if is_all_clear { "No edits.\n" } else { body }, survey.reformatted + count)
  if not names_all(text, survey.changed_paths) { fail FailedCheck {} }

  Summary { text, has_edits, troubles: take survey.troubles }
}
