// Writes a section for each file of a folder's account, and checks that a text names its files.
import ./entries { Entry }
import ./pairing { Label }
import ./phrases { shown_path }
import ./report { Report }

fn heading(label: Label) -> Text {
  fate: Text = match label.fate {
    :edited => ""
    :added => " (added)"
    :deleted => " (deleted)"
    :moved(from) => " (moved from {shown_path(from)})"
  }

  "=== {shown_path(label.path)}{fate}"
}

pub fn write(report: Report, labels: [Label], entries: [Entry]) -> Text {
  claim result.is_empty() or result.starts_with("=")

  by_file = entries.group_by(entry => entry.after.file)
  var text = ""
  for file, label in labels {
    own = (by_file.get(file) else []).filter(entry => {
      report.touches_part(entry.before.nodes, entry.after.nodes)
    })

    if own.is_empty() and (label.fate == :edited or report.outside.has(file)) { continue }

    if not text.is_empty() { text += "\n" }
    text += heading(label) + "\n"
    if not own.is_empty() { text += report.listing(own) + "\n" }
  }

  text
}

pub spec fn names(text: [u8], path: Str) -> Bool { text.contains(shown_path(path)) }

pub fn names_all(text: Str, paths: [Text]) -> Bool {
  claim if result {
    every path in paths { names(text, path) }
  }

  // Searching all of the text for each of very many paths would take long, and most are one word.
  var starts = Map<Text, Size>(), at = 0
  for word in text.split_in(ascii_set(" )\n")) {
    starts[word] = at
    at += word.size + 1
  }

  paths.all(path => {
    shown = shown_path(path)
    text.bytes[(starts.get(shown) else 0)..].contains(shown)
  })
}
