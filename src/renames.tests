// What a reviewer reads when a name changes in one file.
import ./helpers { f, g, rows, text_of }
import ./programs { Name }
import ./reader { Row }

test "a rename is one entry, however often the name is used" {
  before = "def f(n):\n  s = n\n  s += 1\n\n  return s"
  expect rows(before, "\n" + before.replace("s", "total"))
    == ["2 3 f: renamed `s` to `total` in 3 places (old lines 2-3, 5; new lines 3-4, 6)"]
  expect rows("x = f(1)\n{f}", "x = g(1)\n{g}")
    == ["1 1 renamed function `f` to `g` in 2 places (old lines 1-2; new lines 1-2)"]
}

test "two names that are swapped are two renames" {
  expect rows("a = 1\nb = 2\nf(a)\ng(b)", "b = 1\na = 2\nf(b)\ng(a)") == [
    "1 1 renamed `a` to `b` in 2 places (old lines 1, 3; new lines 1, 3)",
    "2 2 renamed `b` to `a` in 2 places (old lines 2, 4; new lines 2, 4)",
  ]
}

test "a function is renamed, even if no name in it is left" {
  expect rows("def c(c): pass", "def count(count): pass")
    == ["1 1 renamed function `c` to `count` in 2 places (old line 1; new line 1)"]
}

test "a module's new name is one entry, however it's imported" {
  before = "from old import a\nimport old\ndef f():\n  from old import b"
  expect rows(before, before.replace("old", "new"))
    == ["1 1 renamed `old` to `new` in 3 places (old lines 1-2, 4; new lines 1-2, 4)"]
}

// Every way to write a name, which is # here.
const namings: List<Text> = [
  "x = #",
  "x.#",
  "x(#=1)",
  "f'\{#}'",
  "def #(): pass",
  "class #: pass",
  "def x(#, /): pass",
  "lambda *#: 1",
  "global x, #",
  "import #",
  "import x as #",
  "from # import x",
  "from x import #",
  "try: x\nexcept y as #: x",
  "match x:\n  case [y] as #: x",
  "match x:\n  case [*#]: x",
  "match x:\n  case \{1: y, **#}: x",
  "match x:\n  case P(y=1, #=2): x",
]

test "a name that changed in two places is one entry, however each is written" {
  source = "{each(namings)}\npass\n{each(namings)}"
  listed = rows(source.replace("#", "old"), source.replace("#", "new"))
  expect listed.size == 1 and listed[0].contains("`old` to `new` in 2 places")
}

test "a rename says where it left the old name behind" {
  expect rows("a = 1\nf(a)\ng(a)", "b = 1\nf(b)\ng(a)") == [
    "1 1 renamed `a` to `b` in 2 places (old lines 1-2; new lines 1-2), but `a` is still on line 3",
  ]

  // An attribute of that name, or a variable in another function, is something else.
  expect rows("def f(a): x.a = a\ndef g(a): pass", "def f(b): x.a = b\ndef g(a): pass")
    == ["1 1 f: renamed `a` to `b` in 2 places (old line 1; new line 1)"]
}

test "a variable that's renamed in all but one place names the line that was missed" {
  before = "def total(lines):\n    s = 0\n    for line in lines:\n        s += line\n    return s\n"
  after = "def total(lines):\n    amount = 0\n    for line in lines:\n        amount += line\n    return s\n"
  expect text_of(before, after) == """
    old  new
    2    2    total: renamed `s` to `amount` in 2 places (old lines 2, 4; new lines 2, 4), but `s` is still on line 5

    """
}

// A line that uses a name, and whether a rename reaches it.
data Use { name: Name, is_missed: Bool }
type Uses = List<Use> where it.size <= 12

test "a rename says that its old name is left just where a place wasn't renamed" (
  places: Uses,
  new_names: [Name; 3],
) {
  var before = "", after = "", missed = Map<Text, Int>()
  for at, place in places {
    name = place.name.name
    new_name = if place.is_missed { name } else { new_names[Int(place.name)].name }
    if new_name == name and not missed.has(name) { missed[name] = at + 1 }
    before += "x[{at}] = {name}\n"
    after += "x[{at}] = {new_name}\n"
  }

  for row in rows(before, after).map(text => Row(text)).filter(row => row.verb == "renamed") {
    expect row.sentence.cut_text(" is still on line ").1?.to_int() == missed.get(row.quotes[0])
  }
}

test "a rename in very many places lists the first and the last" {
  lines = "lines 1, 3, 5, 7, 9, 11, 13, 15, 17, …, 99"
  expect rows("f(a)\n\n".repeat(50), "f(b)\n\n".repeat(50))
    == ["1 1 renamed `a` to `b` in 50 places (old {lines}; new {lines})"]
}

test "a rename on each of very many lines is one entry, though code came above them" {
  lines = List.filled_by(1000, n => "old.add({n}, 'n{n}')\n").join("")
  expect rows(lines, "import a\n".repeat(200) + lines.replace("old", "new")) == [
    "(1) 1-200 inserted 200 statements (`import a` to `import a`)",
    "1 201 renamed `old` to `new` in 1000 places (old lines 1-1000; new lines 201-1200)",
  ]
}
