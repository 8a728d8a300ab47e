// Entering and correcting a plot's trees.
import calls { Edit, Seen }
import unicode
import server/backend { User }
import ../share/tree { Species, Tree, TreeNumber, max_trees, species_in }
import ./access { Viewer }
import ./plans
import ./state { State }

export query list(user: User, db: State, id: Text) -> List<Tree> {
  access.trees(db, access.viewer(db, user, id, :see))
}

// allow(mass-assignment): a forester sets every field of a tree.
export mutation add(user: User, edit db: State, id: Text, tree: Tree) {
  add_trees(edit db, user, id, [tree])
}

// allow(mass-assignment): a forester sets every field of a tree.
export mutation add_all(user: User, edit db: State, id: Text, trees: List<Tree>) {
  add_trees(edit db, user, id, trees)
}

fn add_trees(edit db: State, user: User, id: Str, trees: [Tree]) {
  stand = access.trees(db, access.viewer(db, user, id, :prepare))
  if stand.size + trees.size > max_trees {
    fail calls.invalid("A plot can have up to {max_trees.with_commas()} trees.")
  }

  var known = spellings(stand)
  for tree in trees {
    check_is_free(db, id, tree.number)
    db.trees.insert((id, tree.number), respelled(tree, edit known))
  }
}

// allow(mass-assignment): a forester sets every field of a tree.
export mutation update(
  user: User,
  edit db: State,
  id: Text,
  old_number: TreeNumber,
  change: Edit<Tree>,
) -> Tree {
  claim if succeeds and (old db).is_valid() { db.is_valid() }

  forester = access.viewer(db, user, id, :prepare)
  var known = spellings(access.trees(db, forester).filter(other => other.number != old_number))
  tree = respelled(change.over(access.tree(db, forester, old_number)), edit known)
  if tree.number != old_number {
    check_is_free(db, id, tree.number)
    db.trees.remove((id, old_number))
    plans.follow_tree(edit db, forester, old_number, tree.number)
  }

  db.trees.put((id, tree.number), tree)
  tree
}

// allow(mass-assignment): the tree is only compared.
export mutation delete(user: User, edit db: State, id: Text, seen: Seen<Tree>) {
  forester = access.viewer(db, user, id, :prepare)
  number = seen.value.number
  seen.check_unchanged(access.tree(db, forester, number))
  db.trees.remove((id, number))
  plans.follow_tree(edit db, forester, number, none)
}

fn check_is_free(db: State, id: Str, number: TreeNumber) {
  if db.trees.has((id, number)) { fail calls.invalid("The plot already has a tree {number}.") }
}

// How the plot spells each species, by a key that ignores capitals and spaces.
fn spellings(stand: [Tree]) -> Map<Text, Species> {
  Map.of(species_in(stand), species => (unicode.name_key(species), copy species))
}

// Spells a species as the plot already does, so that "oak" isn't counted apart from "Oak".
fn respelled(tree: Tree, edit known: Map<Text, Species>) -> Tree {
  trimmed = Species.of(unicode.trim(tree.species))
    else fail calls.invalid("Enter a species for tree {tree.number}.")

  Tree { ..tree, species: known.get_or_insert(unicode.name_key(trimmed), trimmed) }
}
