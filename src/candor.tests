import ./account
import ./edits
import ./entries { Action }
import ./helpers { parse, versions_of }
import ./matcher
import ./syntax { Lines }

// Each pair has one entry, and between them they have every action.
const samples: List<(Text, Text)> = [
  ("a\nb", "a\nif c:\n  d\nb"),
  ("a\nif c:\n  d\nb", "a\nb"),
  ("a\nf(b)", "a\nwith c:\n  f(b)\n  del d"),
  ("a\nwith c:\n  f(b)\n  del d", "a\nf(b)"),
  ("a\nif b: c", "a\nwhile d:\n  del e"),
  ("a\nf(b)\nc\nd", "a\nc\nd\nf(b)"),
  ("a\ndef f(): pass\nclass A: b", "a\nclass A:\n  b\n  def f(): pass"),
  ("a\nb = 1", "a\nb = 2"),
  ("a\nf(b)\ng(b)", "a\nf(c)\ng(c)"),
  ("a\nif b: c\nelse: d", "a\nif b: c\nelif e: f\nelse: d"),
]

// Whether a pair's entry still passes once it's been altered.
fn passes(before: Str, after: Str, alter: fn(edit Entry)) -> Bool {
  versions = versions_of(before, after)
  matching = matcher.match_trees(versions)
  [only] = account.account_for(versions, matching) else panic("there's one entry")
  var entry = copy only
  alter(edit entry)
  Comparison(versions, matching).is_candid(entry)
}

fn sample_passes(index: Int, alter: fn(edit Entry)) -> Bool {
  passes("\n" + samples[index].0, "\n" + samples[index].1, alter)
}

test "the check of an entry's words passes a true entry of each action" {
  expect sample_passes(each(0..samples.size), _ => {})
}

test "an entry can't stand for an edit of code that it doesn't name" {
  // In both versions, 2 is the first statement's `a`.
  place = edits.Place { parent: 0, index: 0, field: "body" }
  index = each(0..samples.size)
  inserted = parse(samples[index].0).size() + 2
  step =
    each<Edit>(:delete(2), :move(2, place), :change(2, "z"), :insert(inserted, "Name", "a", place))
  expect not sample_passes(index, (edit entry) => entry.edits.push(step))
}

test "an entry can't stand for an edit that its action doesn't mention" {
  // 3 is the statement that moved or went, and 6 is inside it.
  expect not sample_passes(5, (edit entry) => entry.edits.push(:change(3, "z")))
  expect not sample_passes(5, (edit entry) => entry.edits.push(:delete(6)))
  expect not sample_passes(1, (edit entry) => entry.edits.push(:change(3, "z")))
}

test "an entry can't name other lines" {
  is_old = each(true, false)
  (first, last) = each((-1, 0), (0, 1))
  expect not sample_passes(each(0..samples.size), (edit entry) => {
    edit site = if is_old { entry.before } else { entry.after }
    site.lines = Lines { first: site.lines.first + first, last: site.lines.last + last }
  })
}

test "an entry can't name another file" {
  is_old = each(true, false)
  expect not sample_passes(each(0..samples.size), (edit entry) => {
    edit site = if is_old { entry.before } else { entry.after }
    site.file += 1
  })
}

test "an entry can't have another action, or another count" {
  index = each(0..samples.size)
  action = each<Action>(
    :inserted,
    :deleted,
    :wrapped(0),
    :unwrapped(2),
    :replaced(0, 0, 1),
    :replaced(0, 1, 0),
    :changed,
  )

  var is_same = false
  result =
    sample_passes(index, (edit entry) => is_same = replace(edit entry.action, action) == action)
  expect result == is_same
}

test "a move has to move something, and a rename has one new name" {
  expect not sample_passes(5, (edit entry) => entry.edits.clear())

  // 3 is `f`.
  expect not passes("f(b)", "f(c)", (edit entry) => {
    entry.action = :renamed(none)
    entry.before.nodes.push(3)
    entry.after.nodes.push(3)
  })
}
