// A radix tree from 32-bit ids to values.
//
// A branch picks one of 16 children by one digit of the id, and there's a branch only where ids
// differ. So a search passes at most eight branches, and there are fewer branches than values. The
// nodes are kept in two lists with no gaps: when one is removed, the last of its list moves in.

part tree_shape

import ./digits {
  Digit, Position, agree_above, digit_at, digit_count, distance, first_difference, radix,
}

// A link repeats its branch's position, so that a search reads only one cache line of each branch.
type Link = empty | leaf(u32) | branch(u32, Position)

// All the ids below a branch agree with `prefix` above `position`. It has at least two children.
type Branch { children: [Link; radix], prefix: u32, position: Position }

pub data Leaf<T: Plain> { id: u32, value: T }

// Where a link is stored.
type Place = root | child(u32, Digit)

pub type Tree<T: Plain> { root: Link, branches: List<Branch>, leaves: List<Leaf<T>> }

pub fn Tree.new() -> Tree<T> {
  claim result.is_valid()
  claim every id: u32 { result.get(id) is none }

  Tree { root: :empty, branches: [], leaves: [] }
}

pub fn Tree.get(self, id: u32) -> T? {
  proved require @is_valid()
  claim never panics
  claim terminates
  claim (result is not none) == @leaves.any(leaf => leaf.id == id)
  claim every leaf in @leaves {
    if leaf.id == id { identical(result, some(leaf.value)) }
  }

  claim Tree.find.calls.size == 1

  @leaves[try @find(id)].value
}

fn Tree.find(self, id: u32) -> u32? {
  proved require @is_valid()
  claim never panics
  claim if result is some(index) { index < @leaves.size and @leaves[index].id == id }
  claim every index, leaf in @leaves {
    if leaf.id == id { result == index }
  }

  // It follows at most eight links, and that's how it comes by its answer.
  claim Tree.link_at.calls.size <= digit_count
  claim if result is some(index) {
    @root == :leaf(index) or (last Tree<T>.link_at returned link and link == :leaf(index))
  }

  proof @link_fits(:root)
  prove every index, leaf in @leaves { @covers(@root, leaf.id, 0) } by {
    @link_covers(:root, :leaf(u32(index)))
  }

  var link = @root
  for passed in 0..digit_count {
    invariant (link is :empty or @has(link)) and height(link) <= digit_count - passed
    invariant every leaf in @leaves {
      if leaf.id == id { @covers(link, id, 0) }
    }

    invariant Tree.link_at.calls.size <= passed
    invariant link == @root or (last Tree<T>.link_at returned latest and latest == link)

    :branch(index, position) = link else break
    place = Place.child(index, digit_at(id, position))
    proof @link_fits(place)
    prove every at, leaf in @leaves {
      if leaf.id == id { @covers(@link_at(place), id, 0) }
    } by {
      @link_covers(place, :leaf(u32(at)))
    }

    link = @link_at(place)
  }

  prove every at, leaf in @leaves {
    if leaf.id == id { link == :leaf(u32(at)) }
  } by {
    @nodes_differ(link, :leaf(u32(at)))
  }

  // The search skipped some digits, so it may have come to another id's leaf.
  if link is :leaf(index) and @leaves[index].id == id { index } else { none }
}

pub fn Tree.put(edit self, id: u32, value: T) {
  proved require @is_valid()
  claim @is_valid()
  claim identical(@get(id), some(value))
  claim every other: u32 { other == id or identical(@get(other), (old self).get(other)) }

  if @find(id) is some(index) { @leaves[index].value = value } else { @insert(id, value) }
}

fn Tree.insert(edit self, id: u32, value: T) {
  proved require @is_valid() and every leaf in @leaves { leaf.id != id }
  claim @is_valid()
  claim identical(@leaves, old @leaves + [Leaf { id, value }])

  spec before = self
  place = @place_for(id)
  occupant = @link_at(place)
  proof @link_fits(place)
  leaf = Link.leaf(u32(@leaves.size))
  @leaves.push(Leaf { id, value })
  if occupant is :empty {
    @set_link(place, leaf)
  } else {
    neighbor = @id_of(occupant)
    position = first_difference(id, neighbor)
    prove height(occupant) <= position and before.is_for(place, id, position + 1)
    var children = [Link.empty; radix]
    children[digit_at(id, position)] = leaf
    children[digit_at(neighbor, position)] = occupant
    @set_link(place, :branch(u32(@branches.size), position))
    @branches.push(Branch { children, prefix: id, position })
  }

  // The new nodes are below every link that the search passed, and no old node was in their way.
  prove every other: Place { @fits(other) } by {
    if before.has_place(other) { before.link_fits(other) }
    unfold @fits(other)
  }

  prove every other: Place {
    every node: Link { @leads_toward(other, node) }
  } by {
    before.link_covers(place, node)
    if before.has_place(other) { before.search_passes(id, place, other) }
  }

  prove every a: Link {
    every b: Link { @are_apart(a, b) }
  } by {
    before.link_covers(place, a)
  }
}

// Replaces each value with what `change` returns for it.
pub fn Tree.map_values(edit self, change: pure fn(T) -> T) {
  proved require @is_valid()
  claim @is_valid()
  claim every id: u32 { identical(@get(id), (old self).get(id).map(change)) }

  for edit leaf in @leaves { leaf.value = change(leaf.value) }
}

// Removes an id's value, if it has one.
pub fn Tree.remove(edit self, id: u32) {
  proved require @is_valid()
  claim @is_valid()
  claim @get(id) is none
  claim every other: u32 { other == id or identical(@get(other), (old self).get(other)) }

  index = @find(id) else return
  if @remove_leaf(index) is :child(parent, _) { @bypass_if_needless(parent) }
}

// Returns the place where the leaf was.
fn Tree.remove_leaf(edit self, index: u32) -> Place {
  proved require @is_valid() and index < @leaves.size
  claim @is_valid() and @has_place(result)
  claim identical(@leaves, (old @leaves).swap_removed(index))

  // Both places are found before any link changes, since a search needs a valid tree.
  place = @place_of(:leaf(index))
  @set_link(@place_of(:leaf(u32(@leaves.size - 1))), :leaf(index))
  @set_link(place, :empty)
  @leaves.swap_remove(index)
  place
}

// Replaces a branch that has only one child left with that child.
fn Tree.bypass_if_needless(edit self, index: u32) {
  proved require @is_valid() and index < @branches.size
  claim @is_valid()
  claim identical(@leaves, old @leaves)

  digit = @branches[index].only_child() else return
  last = u32(@branches.size - 1)
  last_position = @branches[last].position
  place = @place_of(:branch(index, @branches[index].position))
  @set_link(@place_of(:branch(last, last_position)), :branch(index, last_position))
  @set_link(place, @link_at(:child(index, digit)))
  @branches.swap_remove(index)

  // All that was below the branch was below its only child, and the rest has only been renumbered.
  spec before = old self
  spec gone = Link.branch(index, before.branches[index].position)
  proof before.link_fits(:child(index, digit))
  proof before.link_fits(place)
  prove every other: Place { @fits(other) } by {
    if @has_place(other) { before.link_fits(other.before_move(last, index)) }
  }

  prove every other: Place {
    every node: Link { @leads_toward(other, node) }
  } by {
    if @has_place(other) and @has(node) {
      was = node.before_move(last, index)
      before.link_covers(other.before_move(last, index), was)
      before.link_covers(
        :child(index, digit_at(before.id_of(was), before.branches[index].position)),
        was,
      )
      before.nodes_differ(gone, was)
    }
  }

  prove every a: Link {
    every b: Link { @are_apart(a, b) }
  } by {
    before.nodes_differ(a.before_move(last, index), b.before_move(last, index))
  }
}

// Returns the digit of a branch's child, if it has just one.
fn Branch.only_child(self) -> Digit? {
  claim if result is some(only) {
    every digit in 0..radix { digit == only or @children[digit] is :empty }
  }

  var only: Digit? = none
  for digit, child in @children {
    if child is :empty { continue }
    if only is not none { return none }
    only = digit
  }

  only
}

// Returns the one place that links to a node.
fn Tree.place_of(self, node: Link) -> Place {
  proved require @is_valid() and @has(node)
  claim @has_place(result) and @link_at(result) == node
  claim every other: Place {
    if @has_place(other) and @link_at(other) == node { other == result }
  }

  place = @place_for(@id_of(node), lowest: height(node))
  proof @link_covers(place, node)
  prove every other: Place {
    if @has_place(other) and @link_at(other) == node { other == place }
  } by {
    @linked_once(other, place)
  }

  place
}

// Returns the place where an id belongs, after passing each branch that covers the id and whose
// position is at least `lowest`.
fn Tree.place_for(self, id: u32, lowest: u8 = 0) -> Place {
  proved require @is_valid()
  claim @has_place(result) and @is_for(result, id, lowest)
  claim not @covers(@link_at(result), id, lowest + 1)

  var place = Place.root
  for passed in 0..digit_count {
    invariant height(@link_at(place)) <= digit_count - passed

    :branch(index, position) = @link_at(place) else break
    if position < lowest or not agree_above(id, @branches[index].prefix, position) { break }
    place = :child(index, digit_at(id, position))
  }

  place
}

// A leaf's id, or a branch's prefix.
fn Tree.id_of(self, node: Link) -> u32 {
  proved require @has(node)
  claim never panics

  match node {
    :empty => panic("an empty link has no id")
    :leaf(index) => @leaves[index].id
    :branch(index, _) => @branches[index].prefix
  }
}

// The number of low digits in which the ids below a link may differ.
fn height(link: Link) -> u8 {
  if link is :branch(_, position) { position + 1 } else { 0 }
}

fn Tree.link_at(self, place: Place) -> Link {
  proved require @has_place(place)
  claim never panics

  match place {
    :root => @root
    :child(index, digit) => @branches[index].children[digit]
  }
}

fn Tree.set_link(edit self, place: Place, link: Link) {
  match place {
    :root => @root = link
    :child(index, digit) => @branches[index].children[digit] = link
  }
}

// Returns a copy of the leaves, in order of id.
pub fn Tree.sorted(self) -> List<Leaf<T>> {
  proved require @is_valid()
  claim every leaf in result { identical(@get(leaf.id), some(leaf.value)) }
  claim every id: u32 { @get(id) is none or result.any(leaf => leaf.id == id) }
  claim every j in 0..result.size {
    every i in 0..j { result[i].id < result[j].id }
  }

  var order = List.filled_by(@leaves.size, index => (@leaves[index].id, u32(index)))
  order.sort_by_int(((id, _)) => Int(id))
  order.map(((_, index)) => @leaves[index])
}
