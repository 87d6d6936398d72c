// What a reviewer reads when a chain of `if` and `elif` branches changes.
import ./compare
import ./syntax { Syntax }

const s = "unit == 's':\n        return 1\n"
const m = "unit == 'm':\n        return 60\n"
const h = "unit == 'h':\n        return 3600\n"
const d = "unit == 'd':\n        return 86400\n"
const otherwise = "    else:\n        raise ValueError(unit)\n"

// Each branch has two lines, and the first starts on line 2.
fn seconds(branches: [Str], ending: Str = otherwise) -> Text {
  "def seconds(unit):\n    if {branches.join("    elif ")}{ending}"
}

fn text_of(before: Str, after: Str) -> Text {
  compare.summarize(Syntax.parse(before), Syntax.parse(after)).text
}

test "a branch that came or went is one entry" {
  expect text_of(seconds([s, m, d]), seconds([s, m, h, d]))
    == "old  new\n(5)  6-7  seconds: inserted `elif unit == 'h':` and its body\n"
  expect text_of(seconds([s, m, h]), seconds([s, m, h, d]))
    == "old  new\n(7)  8-9  seconds: inserted `elif unit == 'd':` and its body\n"
}

test "a first branch says so, and its neighbor's keyword is no change" {
  ending = "`if unit == 's':` and its body, at the head of the chain\n"
  expect text_of(seconds([m, h, d]), seconds([s, m, h, d]))
    == "old  new\n(1)  2-3  seconds: inserted {ending}"
  expect text_of(seconds([s, m, h, d]), seconds([m, h, d]))
    == "old  new\n2-3  (1)  seconds: deleted {ending}"
}

test "a branch whose condition was edited is the same branch" {
  expect text_of(seconds([s, m, h, d]), seconds([s, m, h.replace("'h'", "'hr'"), d]))
    == "old  new\n6    6    seconds: changed `'h'` to `'hr'` in `elif unit == 'hr':`\n"
}

test "an else that holds only an if is the same as an elif" {
  nested = """
    def seconds(unit):
        if unit == 's':
            return 1
        else:
            if unit == 'm':
                return 60
            else:
                raise ValueError(unit)

    """

  expect text_of(nested, seconds([s, m]))
    == "No edits.\n\nOnly the layout or comments changed in 1 statement.\n"
}
