// Finds the one statement that came or went in a file or a definition where nothing else changed,
// even if it's a block around some that stay. It goes by what's identical, so nothing that the
// statement resembles can mislead it.
part of matcher

// Finds statements with these shapes in a row, in a block's body or in one further down.
fn find_run(version: Version, block: Id, wanted: [Shape]) -> Span? {
  body = version.tree.children(block).filter(id => version.tree.row(id).field == "body")
  shapes = body.map(id => version.shape(id))
  for at, id in body {
    if shapes[at..].strip_prefix(wanted) is not none {
      return Span { start: id, end: version.tree.end(body[at + wanted.size - 1]) }
    }
  }

  for id in body {
    if find_run(version, id, wanted) is some(run) { return run }
  }

  none
}

// Returns what a longer subtree has beyond a shorter one. That's one whole statement if it can be,
// and the last of several in a row that are the same. Otherwise it's the outermost block that will
// do.
fn addition_to(short: Version, short_top: Id, long: Version, long_top: Id) -> List<Span>? {
  var own = short_top, other = long_top, wrapping: List<Span>? = none
  while short.heading(own) == long.heading(other) {
    owns = short.tree.children(own)
    others = long.tree.children(other)
    (start, tail) = common_ends(short.keys(owns), long.keys(others))
    [added] = others[start..others.size - tail] else break
    differing = owns[start..owns.size - tail]
    is_in_field = differing.all(id => short.tree.row(id).field == long.tree.row(added).field)
    if not long.tree.is_statement(added) or not is_in_field { break }

    // An `elif` is a branch, and may have others after it.
    whole = Span { start: added, end: long.tree.end(added) }
    if differing.is_empty() {
      return if long.tree.is_elif(added) { wrapping } else { [whole] }
    }

    if wrapping is none
        and find_run(long, added, differing.map(id => short.shape(id))) is some(run) {
      wrapping = [Span { ..whole, end: run.start }, Span { ..whole, start: run.end }]
    }

    [next] = differing else break
    own = next
    other = added
  }

  wrapping
}

// If that's all that differs between two subtrees, this pairs the rest of them.
fn Matcher.pair_around_addition(edit self, before: Id, after: Id, surplus: Surplus) {
  if @versions.are_identical(before, after) { return }

  plan = if @versions.before.tree.subtree_size(before) < @versions.after.tree.subtree_size(after) {
    Plan { left_after: addition_to(@versions.before, before, @versions.after, after) else return }
  } else {
    Plan { left_before: addition_to(@versions.after, after, @versions.before, before) else return }
  }

  // Where nothing else in the file changed, no definition can have moved, whatever its copies.
  pairs = plan.pairs(@versions, before, after)
  if before != root and hides_intact_move(@versions, surplus, pairs) { return }

  for (id, other) in pairs { @matching.pair(id, other) }
}
