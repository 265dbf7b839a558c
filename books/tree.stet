// A radix tree from 32-bit ids to values.
//
// A branch picks one of 16 children by one digit of the id, and there's a branch only where ids
// differ. So a search passes at most eight branches, and there are fewer branches than values. The
// nodes are kept in two lists with no gaps: when one is removed, the last of its list moves in.
import ./digits { Digit, Position, agree_above, digit_at, digit_count, first_difference, radix }

// A link repeats its branch's position, so that a search reads only one cache line of each branch.
type Link = empty | leaf(u32) | branch(u32, Position)

// All the ids below a branch agree with `prefix` above `position`. It has at least two children.
type Branch { children: [Link; radix], prefix: u32, position: Position }

pub data Leaf<T: Plain> { id: u32, value: T }

// Where a link is stored.
type Place = root | child(u32, Digit)

pub type Tree<T: Plain> { root: Link, branches: List<Branch>, leaves: List<Leaf<T>> }

pub fn Tree.new() -> Tree<T> { Tree { root: :empty, branches: [], leaves: [] } }

// Returns the value itself, which the caller may change in place.
pub fn Tree.get(self, id: u32) -> edit T? { @leaves[try @find(id)].value }

fn Tree.find(self, id: u32) -> u32? {
  var link = @root
  for _ in 0..digit_count {
    :branch(index, position) = link else break
    link = @branches[index].children[digit_at(id, position)]
  }

  // The search skipped some digits, so it may have come to another id's leaf.
  if link is :leaf(index) and @leaves[index].id == id { index } else { none }
}

pub fn Tree.put(edit self, id: u32, value: T) {
  if edit @get(id) is some(stored) { stored = value } else { @insert(id, value) }
}

fn Tree.insert(edit self, id: u32, value: T) {
  leaf = Link.leaf(u32(@leaves.size))
  @leaves.push(Leaf { id, value })

  place = @place_for(id)
  occupant = @link_at(place)
  neighbor = match occupant {
    :empty => return @set_link(place, leaf)
    :leaf(index) => @leaves[index].id
    :branch(index, _) => @branches[index].prefix
  }

  position = first_difference(id, neighbor)
  var children = [Link.empty; radix]
  children[digit_at(id, position)] = leaf
  children[digit_at(neighbor, position)] = occupant
  @set_link(place, :branch(u32(@branches.size), position))
  @branches.push(Branch { children, prefix: id, position })
}

// Removes an id's value, if it has one.
pub fn Tree.remove(edit self, id: u32) {
  index = @find(id) else return
  place = @place_for(id)
  @set_link(place, :empty)
  if place is :child(parent, _) { @bypass_if_needless(parent) }

  @leaves.swap_remove(index)
  if @leaves.get(index) is some(moved) { @set_link(@place_for(moved.id), :leaf(index)) }
}

// Replaces a branch that has only one child left with that child.
fn Tree.bypass_if_needless(edit self, index: u32) {
  var only_child = Link.empty
  for child in @branches[index].children {
    if child is :empty { continue }
    if only_child is not :empty { return }
    only_child = child
  }

  @set_link(@place_of(@branches[index]), only_child)
  @branches.swap_remove(index)
  if @branches.get(index) is some(moved) {
    @set_link(@place_of(moved), :branch(index, moved.position))
  }
}

// Returns the place of the link to a branch.
fn Tree.place_of(self, branch: Branch) -> Place {
  @place_for(branch.prefix, lowest: branch.position + 1)
}

// Returns the place where an id belongs, after passing each branch that covers the id and whose
// position is at least `lowest`.
fn Tree.place_for(self, id: u32, lowest: u8 = 0) -> Place {
  var place = Place.root
  for _ in 0..digit_count {
    :branch(index, position) = @link_at(place) else break
    if position < lowest or not agree_above(id, @branches[index].prefix, position) { break }
    place = :child(index, digit_at(id, position))
  }

  place
}

fn Tree.link_at(self, place: Place) -> Link {
  match place {
    :root => @root
    :child(index, digit) => @branches[index].children[digit]
  }
}

fn Tree.set_link(edit self, place: Place, link: Link) {
  match place {
    :root => @root = link
    :child(index, digit) => @branches[index].children[digit] = link
  }
}

// Returns a copy of the leaves, in order of id.
pub fn Tree.sorted(self) -> List<Leaf<T>> {
  var order = List.filled_by(@leaves.size, index => (@leaves[index].id, u32(index)))
  order.sort_by_int(((id, _)) => Int(id))
  order.map(((_, index)) => @leaves[index])
}
