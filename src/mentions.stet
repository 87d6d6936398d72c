// Proves what the two checks come to together, in terms of what entries say and not of their edits.
part of account

spec fn mentions_what_went(listed: [Entry], both: Comparison) -> Bool {
  every id, partner in both.before.partners {
    partner is not none or any entry in listed { both.says_deleted(entry, id) }
  }
}

spec fn mentions_what_came(listed: [Entry], both: Comparison) -> Bool {
  every id, partner in both.after.partners {
    partner is not none or any entry in listed { both.says_inserted(entry, id) }
  }
}

spec fn mentions_move(listed: [Entry], both: Comparison, id: Id) -> Bool {
  any entry in listed { both.says_moved(entry, id) }
}

// Whether a node of the old tree is as it was, apart from what an entry says.
spec fn mentions_what_became_of(listed: [Entry], both: Comparison, id: Id) -> Bool {
  some(some(partner)) = both.before.partners.get(id) else return true
  before = both.before.tree
  after = both.after.tree
  if not before.has(id) or not after.has(partner) { return false }

  has_old_place = both.before.partners.get(before.parents[id]) == some(some(after.parents[partner]))
    and before.row(id).field == after.row(partner).field
  has_old_value = before.row(id).value == after.row(partner).value
  before.row(id).kind == after.row(partner).kind
    and (has_old_value or any entry in listed { candor.says_changed(entry, id) })
    and (has_old_place or mentions_move(listed, both, id))
}

// If two siblings changed their order, an entry says that one of them moved.
spec fn mentions_new_order(listed: [Entry], both: Comparison) -> Bool {
  partners = both.after.partners
  parents = both.after.tree.parents
  partners.size == parents.size and every right in 1..partners.size {
    every left in 1..right {
      if parents[left] == parents[right]
          and partners[left] is some(a)
          and partners[right] is some(b) {
        a < b or mentions_move(listed, both, a) or mentions_move(listed, both, b)
      }
    }
  }
}

spec fn mentions_every_difference(listed: [Entry], both: Comparison) -> Bool {
  mentions_what_went(listed, both)
    and mentions_what_came(listed, both)
    and every id in 0..both.before.partners.size { mentions_what_became_of(listed, both, id) }
    and mentions_new_order(listed, both)
}

proof fn no_difference_is_left_out(listed: [Entry], versions: Versions, matching: Matching) {
  require matching.in_after.size == versions.before.tree.size()
    and explains(listed, versions, matching)
  require every entry in listed {
    every step in entry.edits { Comparison(versions, matching).says(entry, step) }
  }

  claim mentions_every_difference(listed, Comparison(versions, matching))

  both = Comparison(versions, matching)
  steps = listed.flat_map(entry => entry.edits)
  prove every step in steps {
    any entry in listed { both.says(entry, step) }
  }

  prove mentions_what_went(listed, both)
  prove every id in 0..both.before.partners.size { mentions_what_became_of(listed, both, id) }
}
