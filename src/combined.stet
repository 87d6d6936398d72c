// Puts the files that differ into one old and one new tree, so that code can be followed from one
// file to another.
import ./compare { Parsed }
import ./pairing { Label, Pair }
import ./syntax { Node, Syntax }
import ./tree { Tree }
import ./versions { Versions }

// The lists have an item for each of the trees' files.
pub data Combined {
  versions: Versions,
  labels: List<Label>,
  old_syntaxes: List<Syntax>,
  new_syntaxes: List<Syntax>,
}

// One version of all those files.
data Folder { syntaxes: List<Syntax> = [], files: List<List<Node>> = [] }

fn Folder.add(edit self, take parsed: Parsed) {
  @syntaxes.push(take parsed.syntax)
  @files.push(take parsed.nodes)
}

pub fn Combined.new(take pairs: List<Pair>) -> Combined {
  var labels = List<Label>(), before = Folder {}, after = Folder {}
  for pair in take pairs {
    labels.push(pair.label)
    before.add(take pair.before)
    after.add(take pair.after)
  }

  Combined {
    versions: Versions(Tree.of_files(take before.files), Tree.of_files(take after.files)),
    labels,
    old_syntaxes: take before.syntaxes,
    new_syntaxes: take after.syntaxes,
  }
}
