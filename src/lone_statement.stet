// Finds the one statement that came or went in a file or a definition where nothing else changed,
// even if it's a block around some that stay. It goes by what's identical, so nothing that the
// statement resembles can mislead it.
import ./lists
import ./spans { LeftOut, Span }
import ./tree { Id }
import ./versions { Shape, Version, Versions }

// Finds statements with these shapes in a row, in a block's body or in one further down.
fn find_run(version: Version, block: Id, wanted: [Shape]) -> Span? {
  body = version.tree.children(block).filter(id => version.tree.row(id).field == "body")
  shapes = body.map(id => version.shape(id))
  for at, id in body {
    if shapes[at..].strip_prefix(wanted) is not none {
      return Span { start: id, end: version.tree.end(body[at + wanted.size - 1]) }
    }
  }

  for id in body {
    if find_run(version, id, wanted) is some(run) { return run }
  }

  none
}

// Returns what a longer subtree has beyond a shorter one. That's one whole statement if it can be,
// and the last of several in a row that are the same. Otherwise it's the outermost block that will
// do.
fn extra_spans(short: Version, short_top: Id, long: Version, long_top: Id) -> List<Span>? {
  var own = short_top, other = long_top, wrapping: List<Span>? = none
  while short.heading(own) == long.heading(other) {
    owns = short.tree.children(own)
    others = long.tree.children(other)
    (start, tail) = lists.common_ends(short.keys(owns), long.keys(others))
    [extra] = others[start..others.size - tail] else break
    differing = owns[start..owns.size - tail]
    is_in_field = differing.all(id => short.tree.row(id).field == long.tree.row(extra).field)
    if not long.tree.is_statement(extra) or not is_in_field { break }

    // An `elif` is a branch, and may have others after it.
    whole = Span { start: extra, end: long.tree.end(extra) }
    if differing.is_empty() {
      return if long.tree.is_elif(extra) { wrapping } else { [whole] }
    }

    if wrapping is none
        and find_run(long, extra, differing.map(id => short.shape(id))) is some(run) {
      wrapping = [Span { ..whole, end: run.start }, Span { ..whole, start: run.end }]
    }

    [next] = differing else break
    own = next
    other = extra
  }

  wrapping
}

// Returns the statement that came or went, without any code that it's around and that stayed. It's
// none if anything else differs between the two subtrees.
pub fn find(versions: Versions, before: Id, after: Id) -> LeftOut? {
  if versions.are_identical(before, after) { return none }

  if versions.before.tree.subtree_size(before) < versions.after.tree.subtree_size(after) {
    LeftOut { after: try extra_spans(versions.before, before, versions.after, after) }
  } else {
    LeftOut { before: try extra_spans(versions.after, after, versions.before, before) }
  }
}
