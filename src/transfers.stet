// Decides which nodes of two folders' trees go together. Both have their files in the same order.
//
// A *transfer* is a top-level function or class that moved to another file. Those are found first,
// so that what's left of each file can't be taken for them.
import ./lists
import ./matcher
import ./matching { Matching }
import ./similarity { Profile }
import ./tree { FileIndex, Id, Tree, root }
import ./versions { Shape, Version, Versions }

// Returns a node and all that it reaches through unmatched ones.
fn free_part(tree: Tree, partners: [Id?], top: Id) -> List<Id> {
  [top] + matcher.free_nodes(tree, partners, tree.children(top))
}

// Matches what's free below two nodes that are paired, as if that were all there is to compare.
fn match_below(edit matching: Matching, versions: Versions, before: Id, after: Id) {
  old_ids = free_part(versions.before.tree, matching.in_after, before)
  new_ids = free_part(versions.after.tree, matching.in_before, after)
  parts = Versions(versions.before.tree.excerpt(old_ids), versions.after.tree.excerpt(new_ids))
  for at, partner in matcher.match_trees(parts).in_after {
    if partner is some(other) { matching.pair(old_ids[at], new_ids[other]) }
  }
}

// Returns the definitions among a file's statements that its other version has too few copies of.
// Of several copies, that's never one of those that are in their old places.
fn spare_definitions(version: Version, statements: [Id], others: [Shape]) -> List<Id> {
  own = statements.map(id => version.shape(id))
  var surplus = Map<Shape, Int>()
  for shape in own { surplus.increment(shape) }
  for shape in others { surplus.get_or_insert(shape, 0) -= 1 }

  in_place = Set.of(lists.same_items(own, others).map(((at, _)) => at))
  var spare = List<Id>()
  for at, id in statements {
    if version.tree.category(id) == :definition and not in_place.has(at) and surplus[own[at]] > 0 {
      surplus[own[at]] -= 1
      spare.push(id)
    }
  }

  spare
}

type KindAndName = (Text, Text)

fn kind_and_name(tree: Tree, id: Id) -> KindAndName { (tree.row(id).kind, tree.row(id).value) }

fn top_definitions(tree: Tree, module: Id) -> Map<KindAndName, List<Id>> {
  tree.children(module)
    .filter(id => tree.category(id) == :definition)
    .group_by(id => kind_and_name(tree, id))
}

// The top-level definitions whose file has just one of their kind and name, both before and after.
data Residents { before: Set<Id> = Set(), after: Set<Id> = Set() }

fn Residents.new(versions: Versions) -> Residents {
  var residents = Residents {}
  for file, module in versions.before.tree.modules {
    new_definitions = top_definitions(versions.after.tree, versions.after.tree.modules[file])
    for key, olds in top_definitions(versions.before.tree, module) {
      if olds is [before] and new_definitions.get(key) is some([after]) {
        residents.before.add(before)
        residents.after.add(after)
      }
    }
  }

  residents
}

// Two residents were each edited in their own file, even if they traded texts.
fn Residents.allow_transfer(self, before: Id, after: Id) -> Bool {
  not @before.has(before) or not @after.has(after)
}

fn pair_intact_transfers(
  edit matching: Matching,
  versions: Versions,
  old_order: [FileIndex],
  residents: Residents,
) {
  var departures = List<List<Id>>(), arrivals = Map<Shape, List<Id>>()
  for file, module in versions.before.tree.modules {
    olds = versions.before.tree.children(module)
    news = versions.after.tree.children(versions.after.tree.modules[file])
    old_shapes = olds.map(id => versions.before.shape(id))
    new_shapes = news.map(id => versions.after.shape(id))
    departures.push(spare_definitions(versions.before, olds, new_shapes))
    for id in spare_definitions(versions.after, news, old_shapes) {
      arrivals.get_or_insert(versions.after.shape(id), []).push(id)
    }
  }

  for before in old_order.flat_map(file => departures[file]) {
    edit copies = arrivals.get(versions.before.shape(before)) else continue
    at = copies.find_where(after => residents.allow_transfer(before, after)) else continue
    matching.pair_subtrees(before, copies.remove(at), versions.before.tree.subtree_size(before))
  }
}

// One of the two versions, when each file has been matched with just its own other version.
data Draft { own: read Version, other: read Version, partners: [Id?] }

// Returns the top-level definitions that aren't matched with a top-level namesake.
fn Draft.loose_definitions(self) -> Map<KindAndName, List<Id>> {
  statements = @own.tree.modules.flat_map(module => @own.tree.children(module))
  loose = statements.filter(id => {
    has_namesake = @partners[id] is some(partner)
      and @other.tree.is_top_definition(partner)
      and kind_and_name(@other.tree, partner) == kind_and_name(@own.tree, id)
    @own.tree.category(id) == :definition and not has_namesake
  })

  loose.group_by(id => kind_and_name(@own.tree, id))
}

// Whether a loose definition is in only this version of its file. One that seems to have been
// renamed or nested there is too, if one of its loose namesakes is more like it.
fn Draft.is_alone(self, id: Id, namesakes: [Id]) -> Bool {
  partner = @partners[id] else return true
  profile = Profile(@own.tree, id)
  likeness = profile.likeness(Profile(@other.tree, partner))
  namesakes.any(namesake => profile.likeness(Profile(@other.tree, namesake)) > likeness)
}

fn edited_transfers(old_draft: Draft, new_draft: Draft) -> List<(Id, Id)> {
  new_definitions = new_draft.loose_definitions()
  old_draft.loose_definitions().filter_map((key, olds) => {
    news = try new_definitions.get(key)
    [before] = olds.filter(id => old_draft.is_alone(id, news)) else return none
    [after] = news.filter(id => new_draft.is_alone(id, olds)) else return none
    if old_draft.own.tree.file_of(before) == new_draft.own.tree.file_of(after) {
      none
    } else {
      (before, after)
    }
  })
}

// Returns the definitions in a transfer that its other version lacks, but that are intact in its
// file, each with its partner there. So a method that stays behind when its class leaves has moved.
fn Draft.parted_from(self, transfer: Id, partner: Id) -> List<(Id, Id)> {
  carried = Set.of(@other.shapes_in(partner))
  var pairs = List<(Id, Id)>()
  for id in transfer + 1..@own.tree.end(transfer) {
    if @own.tree.category(id) != :definition or carried.has(@own.shape(id)) { continue }
    if @partners[id] is some(other) and @other.shape(other) == @own.shape(id) {
      pairs.push((id, other))
    }
  }

  pairs
}

fn match_each_file(take matching: Matching, versions: Versions) -> Matching {
  for file, module in versions.before.tree.modules {
    matching.pair(module, versions.after.tree.modules[file])
    match_below(edit matching, versions, module, versions.after.tree.modules[file])
  }

  matching
}

// `old_order` has the files in the order of their old paths.
pub fn match_files(versions: Versions, old_order: [FileIndex]) -> Matching {
  var matching = Matching(versions.before.tree.size(), versions.after.tree.size())
  matching.pair(root, root)
  residents = Residents(versions)
  pair_intact_transfers(edit matching, versions, old_order, residents)

  // It takes a draft to tell a definition that left from one that was renamed.
  draft = match_each_file(matching, versions)
  old_draft = Draft { own: versions.before, other: versions.after, partners: draft.in_after }
  new_draft = Draft { own: versions.after, other: versions.before, partners: draft.in_before }
  edited = edited_transfers(old_draft, new_draft)
    .filter(((before, after)) => residents.allow_transfer(before, after))
  if edited.is_empty() { return draft }

  for (before, after) in edited {
    for (id, other) in old_draft.parted_from(before, after) {
      matching.pair_subtrees(id, other, versions.before.tree.subtree_size(id))
    }

    for (other, id) in new_draft.parted_from(after, before) {
      matching.pair_subtrees(id, other, versions.before.tree.subtree_size(id))
    }

    matching.pair(before, after)
    match_below(edit matching, versions, before, after)
  }

  match_each_file(matching, versions)
}
