// Finds the one statement that came or went in a file or a definition where nothing else changed.
// It goes by what's identical, so nothing that the statement resembles can mislead it.
part of matcher

// Returns what a longer subtree has beyond a shorter one, if that's just one statement. Of several
// in a row that are the same, it's the last.
fn addition_to(short: Version, short_top: Id, long: Version, long_top: Id) -> List<Span>? {
  var own = short_top, other = long_top
  while short.heading(own) == long.heading(other) {
    owns = short.tree.children(own)
    others = long.tree.children(other)
    (start, tail) = common_ends(short.keys(owns), long.keys(others))
    [added] = others[start..others.size - tail] else break
    if not long.tree.is_statement(added) { break }

    // An `elif` is a branch, and may have others after it.
    differing = owns[start..owns.size - tail]
    if differing.is_empty() and not long.tree.is_elif(added) {
      return [Span { start: added, end: long.tree.end(added) }]
    }

    [next] = differing else break
    if short.tree.row(next).field != long.tree.row(added).field { break }
    own = next
    other = added
  }

  none
}

// If that's all that differs between two subtrees, this pairs the rest of them.
fn Matcher.pair_around_addition(edit self, before: Id, after: Id, surplus: Surplus) {
  if @versions.are_identical(before, after) { return }

  (old_version, new_version) = both(@versions)
  plan = if old_version.tree.subtree_size(before) < new_version.tree.subtree_size(after) {
    Plan { left_after: addition_to(old_version, before, new_version, after) else return }
  } else {
    Plan { left_before: addition_to(new_version, after, old_version, before) else return }
  }

  // Where nothing else in the file changed, no definition can have moved, whatever its copies.
  pairs = plan.pairs(@versions, before, after)
  if before != root and hides_intact_move(@versions, surplus, pairs) { return }

  for (id, other) in pairs { @matching.pair(id, other) }
}
