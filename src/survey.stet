// Compares two folders path by path, to find the files that came, went or have another tree.
import ./compare { Parsed, have_same_tree }
import ./imports { Unchanged }
import ./listing { Content, File }
import ./pairing { Fate, Label, Pair, path_order }

// Whether both folders have a file, and it was found to have the same tree in each, or not to.
spec fn was_compared(file: File, are_same: Bool) -> Bool {
  file.before is :file(_, old_source)
    and file.after is :file(_, new_source)
    and any compare.parse(one) returned before {
      any compare.parse(other) returned after {
        one == old_source and other == new_source and are_same == have_same_tree(before, after)
      }
    }
}

pub spec fn has_same_bytes(file: File) -> Bool {
  file.before is :file(_, before) and file.after is :file(_, after) and before == after
}

pub spec fn is_unchanged(file: File) -> Bool { has_same_bytes(file) or was_compared(file, true) }

pub spec fn is_changed(file: File) -> Bool {
  file.before is :absent or file.after is :absent or was_compared(file, false)
}

fn fate_of(file: File) -> Fate {
  if file.before is :absent { :added } else if file.after is :absent { :deleted } else { :edited }
}

fn parse(content: Content, edit troubles: List<Text>) -> Parsed? {
  (name, source): (Str, [u8]) = match content {
    :absent => ("", [])
    :file(name, bytes) => (name, bytes)
    :unreadable(message) => {
      troubles.push(message)
      return none
    }
  }

  compare.parse(source) catch e {
    troubles.push(e.message_for(name))
    return none
  }
}

type Finding = same(reformatted: Size) | changed(Pair) | trouble(messages: List<Text>)

fn examine(file: File) -> Finding {
  claim if succeeds {
    match result {
      :same(_) => is_unchanged(file)
      :changed(_) => is_changed(file)
      :trouble(messages) => not messages.is_empty()
    }
  }

  // A pair with the same bytes is never trouble.
  claim if file.before is :file(_, before) and file.after is :file(_, after) and before == after {
    succeeds and result is :same(0) and compare.parse never called
  }

  if file.before is :file(_, before) and file.after is :file(_, after) and before == after {
    return :same(0)
  }

  var troubles = List<Text>()
  old_version = parse(file.before, edit troubles)
  new_version = parse(file.after, edit troubles)
  before = take old_version else return :trouble(troubles)
  after = take new_version else return :trouble(troubles)
  fate = fate_of(file)

  // A file that was only reformatted is done with here, so its trees needn't be kept.
  if fate == :edited and before.rows() == after.rows() {
    return :same(compare.summarize(before, after).reformatted)
  }

  :changed(Pair { label: Label { path: file.path, fate }, before, after })
}

// What comparing files path by path has found.
pub data Survey {
  pairs: List<Pair> = [],
  changed_paths: List<Text> = [],
  unchanged: List<Unchanged> = [],
  reformatted: Size = 0,
  troubles: List<Text> = [],
}

pub fn Survey.new(files: [File]) -> Survey {
  claim if succeeds and result.troubles.is_empty() {
    every file in files { is_unchanged(file) or result.changed_paths.has(file.path) }
  }

  claim if succeeds and not result.changed_paths.is_empty() {
    any file in files { is_changed(file) }
  }

  claim if succeeds and every file in files { has_same_bytes(file) } {
    result.changed_paths.is_empty() and result.troubles.is_empty()
  }

  var survey = Survey {}
  for file in files {
    match take examine(file) {
      :same(reformatted) => {
        :file(_, source) = file.after else panic("both folders have it")
        survey.unchanged.push(Unchanged { path: file.path, source })
        survey.reformatted += reformatted
      }
      :changed(pair) => {
        survey.pairs.push(pair)
        survey.changed_paths.push(file.path)
      }
      :trouble(messages) => survey.troubles.append(messages)
    }
  }

  survey
}

// Adds the files outside the part, which its code may have come from or gone to. Their trouble and
// their reformatting don't count.
pub fn Survey.add_outside(edit self, files: [File]) {
  outside = Survey(files)
  @pairs.append(take outside.pairs)
  @pairs.sort_by(pair => path_order(pair.label.path))
  @unchanged.append(take outside.unchanged)
}
