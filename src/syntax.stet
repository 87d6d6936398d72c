// Parses Python source with Python's own ast module. syntax.py answers the port.

// What the comparison needs to know about a kind of node.
pub type Category =
  | definition  // a function or a class, whose value is its name
  | statement   // any other statement, or an `except` or `case` clause
  | identifier  // a part of a statement whose value is a name
  | other

// A range of lines, counted from 1.
pub data Lines { first: Int, last: Int } where 1 <= first <= last

// All that a node means. A tree is a list of these in preorder, with nothing about its layout.
pub data Row {
  depth: Size,
  field: Text,  // which part of its parent it is, such as "body" or "orelse"
  kind: Text,   // its class in the ast module, such as "BinOp"
  value: Text,  // its name, operator or constant, or "" if it has none
}

pub data Node {
  row: Row,
  category: Category,
  lines: Lines,
  name_line: Int,  // where its name is written, if it has one
}

pub data InvalidSource { line: Int?, message: Text }

pub fn InvalidSource.message_for(self, file: Str) -> Text {
  if @line is some(line) { "{file}:{line}: {@message}" } else { "{file}: {@message}" }
}

// A parsed file, which Python keeps so that it can quote the few nodes that a report mentions.
pub foreign type Syntax

// A name that a `from` import asks for.
pub data Import { name: Text, line: Int }

pub port Parser {
  // Returns the imports of these names, in any order. It's much quicker than parsing for a tree.
  imports_of(source: [u8], names: [Text]) readonly -> List<Import> fails InvalidSource

  Syntax.parse(source: [u8]) -> Syntax fails InvalidSource

  // Returns the nodes in preorder, starting with the module.
  Syntax.nodes(self) readonly -> List<Node>

  // Returns a node's code on one line, in a standard layout. For a statement with a body, that's
  // just its heading.
  Syntax.whole_code(self, node: Int) readonly -> Text

  // The same, cut off after 2,000 characters. This is quick to ask for again.
  Syntax.code(self, node: Int) readonly -> Text

  // Returns a node's code as the file has it, with its layout and comments.
  Syntax.spelling(self, node: Int) readonly -> Text
}
