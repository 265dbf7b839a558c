// What makes a tree valid, for the proofs. Nothing here is compiled.
//
// Each rule is about one link or one pair of nodes, and none follows a path, so that a proof about
// an edit needs no induction.

part of tree

pub spec fn Tree.is_valid(self) -> Bool {
  opaque

  claim if result { @leaves.size <= 1 << 32 and @branches.size <= 1 << 32 }

  @leaves.size <= 1 << 32
    and @branches.size <= 1 << 32
    and (every place: Place { @fits(place) })
    and (every place: Place {
      every node: Link { @leads_toward(place, node) }
    })
    and every a: Link {
      every b: Link { @are_apart(a, b) }
    }
}

// A link leads to a node that belongs there.
spec fn Tree.fits(self, place: Place) -> Bool {
  opaque

  if not @has_place(place) { return true }
  link = @link_at(place)
  link is :empty or (@has(link) and @is_for(place, @id_of(link), height(link)))
}

// A node that belongs at or below a place is covered by the link there.
spec fn Tree.leads_toward(self, place: Place, node: Link) -> Bool {
  opaque

  if not (@has_place(place) and @has(node) and @is_for(place, @id_of(node), height(node))) {
    return true
  }

  @covers(@link_at(place), @id_of(node), height(node))
}

// No two nodes cover exactly the same ids.
spec fn Tree.are_apart(self, a: Link, b: Link) -> Bool {
  opaque

  a == b or not (@has(b) and height(a) == height(b) and @covers(a, @id_of(b), height(b)))
}

spec fn Tree.has(self, node: Link) -> Bool {
  match node {
    :empty => false
    :leaf(index) => index < @leaves.size
    :branch(index, position) => index < @branches.size and @branches[index].position == position
  }
}

spec fn Tree.has_place(self, place: Place) -> Bool {
  place is not :child(_, _) or (place is :child(index, _) and index < @branches.size)
}

// Whether a node covers all the ids that differ from `id` only in their lowest `free` digits.
spec fn Tree.covers(self, node: Link, id: u32, free: Int) -> Bool {
  @has(node) and free <= height(node) and distance(id, @id_of(node)) <= height(node)
}

// Whether all of those ids belong at or below a place.
spec fn Tree.is_for(self, place: Place, id: u32, free: Int) -> Bool {
  :child(index, digit) = place else return true
  branch = @branches.get(index) else return false
  free <= branch.position
    and distance(id, branch.prefix) <= branch.position + 1
    and digit_at(id, branch.position) == digit
}

// These three apply the parts of `is_valid` to particular places and nodes.

proof fn Tree.link_fits(self, place: Place) {
  require @is_valid() and @has_place(place)

  spec link = @link_at(place)
  claim link is :empty or (@has(link) and @is_for(place, @id_of(link), height(link)))
}

proof fn Tree.link_covers(self, place: Place, node: Link) {
  require @is_valid() and @has_place(place)
  claim if @has(node) and @is_for(place, @id_of(node), height(node)) {
    @covers(@link_at(place), @id_of(node), height(node))
  }
}

proof fn Tree.nodes_differ(self, a: Link, b: Link) {
  require @is_valid()
  claim if @has(b) and height(a) == height(b) and @covers(a, @id_of(b), height(b)) { a == b }
}

// The branch that a place is in.
spec fn Tree.parent(self, place: Place) -> Link {
  if place is :child(index, _) and index < @branches.size {
    :branch(index, @branches[index].position)
  } else {
    :empty
  }
}

// No two places link to the same node.
proof fn Tree.linked_once(self, a: Place, b: Place) {
  require @is_valid() and @has_place(a) and @has_place(b)
  claim if @link_at(a) == @link_at(b) and @link_at(a) is not :empty { a == b }

  @link_fits(b)
  @link_covers(b, @parent(a))
  @nodes_differ(@parent(a), @parent(b))
}

// Every other place that an id belongs below is on the way to the one where its search ends.
proof fn Tree.search_passes(self, id: u32, end: Place, other: Place) {
  require @is_valid()
    and @has_place(end)
    and @is_for(end, id, 0)
    and not @covers(@link_at(end), id, 1)
  claim if other != end and @is_for(other, id, 0) {
    end is not :root and @covers(@link_at(other), id, height(@parent(end)))
  }

  if other != end and @is_for(other, id, 0) {
    @link_covers(end, @parent(other))
    @link_covers(other, @parent(end))
    @nodes_differ(@parent(end), @parent(other))
  }
}

// What a place or a link was, before a branch moved from one index to another.

spec fn Place.before_move(self, from: u32, to: u32) -> Place {
  if self is :child(index, digit) and index == to { :child(from, digit) } else { self }
}

spec fn Link.before_move(self, from: u32, to: u32) -> Link {
  if self is :branch(index, position) and index == to { :branch(from, position) } else { self }
}
