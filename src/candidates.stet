// Scores how well nodes go together, and picks among the pairs that score well enough.
part of matcher

// How alike two nodes have to be, if something else suggests that they go together.
const min_likeness = 0.5

// Each node is scored against all the others in its gap, up to this many scores. In a larger gap,
// it's scored against a band of those around its likely position, which is at least this wide.
const max_scores = 100_000
const min_reach = 16

// The score is the likeness, or more if there's another sign that the nodes go together.
data Candidate { before: Id, after: Id, likeness: F64, score: F64 }

// A quick test that saves comparing a large subtree with many small ones.
fn could_be_alike(versions: Versions, before: Id, after: Id) -> Bool {
  old_size = versions.before.tree.subtree_size(before)
  new_size = versions.after.tree.subtree_size(after)
  versions.before.tree.row(before).kind == versions.after.tree.row(after).kind
    and max(old_size, new_size) <= 4 * min(old_size, new_size)
}

// Returns the pairs that score at least `min_likeness`, with `before` rising and then `after`
// falling.
fn Matcher.candidates(
  self,
  old_nodes: [Id],
  new_nodes: [Id],
  extent: Extent = :subtree,
) -> List<Candidate> {
  if old_nodes.is_empty() or new_nodes.is_empty() { return [] }

  old_profiles = old_nodes.map(id => Profile(@versions.before.tree, id, extent))
  new_profiles = new_nodes.map(id => Profile(@versions.after.tree, id, extent))
  new_titles = new_nodes.map(id => title_of(@versions.after, id))
  reach = max(min_reach, max_scores / old_nodes.size)
  middles = if reach < new_nodes.size {
    similarity.likely_positions(old_profiles, new_profiles)
  } else {
    List.filled(old_nodes.size, 0)
  }

  var candidates = List<Candidate>()
  for i, before in old_nodes {
    profile = old_profiles[i]
    title = title_of(@versions.before, before)
    middle = middles[i]
    for j in reverse max(0, middle - reach)..min(new_nodes.size, middle + reach) {
      after = new_nodes[j]
      if @versions.before.tree.row(before).kind != @versions.after.tree.row(after).kind { continue }

      likeness = if extent == :branch or could_be_alike(@versions, before, after) {
        profile.likeness(new_profiles[j])
      } else {
        0.0
      }

      // Any of these is enough to be a candidate, and likeness then chooses among them.
      is_related = (title is not none and title == new_titles[j])
        or profile.has_skeleton_of(new_profiles[j])
        or (extent == :branch and @has_same_body(before, after))
      score = if is_related { (1.0 + likeness) / 2.0 } else { likeness }
      if score >= min_likeness {
        candidates.push(Candidate { before, after, likeness, score })
      }
    }
  }

  candidates
}

// Returns the best set of pairs that don't cross. One good pair outweighs several poor ones.
fn best_in_order(candidates: [Candidate]) -> List<Candidate> {
  items = candidates.map(candidate => {
    margin = (candidate.score - min_likeness) * 1000.0
    Item {
      position: candidate.after,
      weight: 1 + (margin.to_int() else panic("a score is a number")),
    }
  })

  rising.heaviest(items).map(index => candidates[index])
}

fn Matcher.pair_in_order(edit self, candidates: [Candidate]) {
  for candidate in best_in_order(candidates) { @pair(candidate.before, candidate.after) }
}

fn Matcher.pair_best_first(edit self, take candidates: List<Candidate>) {
  candidates.sort_by(candidate => -candidate.score)
  for candidate in candidates { @pair(candidate.before, candidate.after) }
}
