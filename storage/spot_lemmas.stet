// What a change to one pointer, or to a data block, does to the terms in spots.stet.

part of block_map

proof fn View.is_used_at(self, spot: Spot) {
  about @is_sound(), @at(spot)
  claim if @is_sound() and @at(spot) != no_block { @device.is_used(@at(spot)) }
}

proof fn View.sound_at(self, a: Spot, b: Spot) {
  require @is_sound()
  claim @at(a) == no_block or (@device.is_used(@at(a)) and (@at(a) != @at(b) or a == b))
}

// The spot itself, or the one above it that has this height.
spec fn Spot.ancestor(self, height: Int) -> Spot {
  if self is :under(parent, _) and @height() < height { parent.ancestor(height) } else { self }
}

spec fn Spot.top(self) -> Spot {
  if self is :under(parent, _) { parent.top() } else { self }
}

proof fn Spot.ancestors_nest(self, height: Int) {
  claim if @ancestor(height) is :under(parent, _) and parent.height() == height + 1 {
    @ancestor(height + 1) == parent
  }

  claim if @ancestor(height) is :root(_) { @ancestor(height) == @top() }

  if self is :under(parent, _) { parent.ancestors_nest(height) }
}

spec fn View.differs_only_at(self, changed: Spot, before: View) -> Bool {
  @slots() == before.slots()
    and every spot: Spot { spot == changed or @at(spot) == before.at(spot) }
}

// A count only depends on the spots below it.
proof fn View.holds_the_same(self, before: View, changed: Spot, spot: Spot, height: Int) {
  require @differs_only_at(changed, before) and height == spot.height()
  require changed.ancestor(height) != spot or @at(changed) == before.at(changed)
  decreases height
  claim @held_at(spot, height) == before.held_at(spot, height)

  changed.ancestors_nest(height - 1)
  if height > 0 {
    prove every slot in 0..@slots() {
      @held_at(:under(spot, slot), height - 1) == before.held_at(:under(spot, slot), height - 1)
    } by {
      @holds_the_same(before, changed, :under(spot, slot), height - 1)
    }
  }
}

// If only one spot has changed, the whole count changes by as much as that of any spot above it.
proof fn View.change_rises(self, before: View, changed: Spot, spot: Spot) {
  spec height = spot.height()

  require @differs_only_at(changed, before)
  require changed.ancestor(height) == spot and height >= changed.height()
  require @at(spot) != no_block or before.at(spot) != no_block

  claim @held() - before.held() == @held_at(spot, height) - before.held_at(spot, height)

  changed.ancestors_nest(height)
  unfold before.at(spot)
  if spot is :under(parent, slot) {
    @change_rises(before, changed, parent)
    prove every other in 0..@slots() {
      if other != slot {
        @held_at(:under(parent, other), height) == before.held_at(:under(parent, other), height)
      }
    } by {
      @holds_the_same(before, changed, :under(parent, other), height)
    }

    sum_differs_at(
      range_list(0, @slots()),
      slot,
      each => @held_at(:under(parent, each), height),
      each => before.held_at(:under(parent, each), height),
    )
  }

  if spot is :root(root) {
    prove every other in 0..root_count {
      if other != root {
        @held_at(:root(other), Spot.root(other).height())
          == before.held_at(:root(other), Spot.root(other).height())
      }
    } by {
      // The change is under just one root.
      changed.ancestors_nest(Spot.root(other).height())
      @holds_the_same(before, changed, :root(other), Spot.root(other).height())
    }

    sum_differs_at(
      range_list(0, root_count),
      root,
      each => @held_at(:root(each), Spot.root(each).height()),
      each => before.held_at(:root(each), Spot.root(each).height()),
    )
  }
}

// Two views that have the same block at every spot have the same count.
pub proof fn View.counts_as(self, before: View) {
  require @slots() == before.slots() and every spot: Spot { @at(spot) == before.at(spot) }
  claim @held() == before.held()

  prove every root in 0..root_count {
    @held_at(:root(root), Spot.root(root).height())
      == before.held_at(:root(root), Spot.root(root).height())
  } by {
    @holds_the_same(before, :root(0), :root(root), Spot.root(root).height())
  }
}

// A map stays as it was if the pointers in its own pointer blocks do.
proof fn View.stays(self, before: View, spot: Spot) {
  require @slots() == before.slots() and @map.roots == before.map.roots
  require every each: Spot {
    every slot in 0..@slots() {
      if before.at(each) != no_block and each.height() > 0 {
        @device.pointer_in(before.at(each), slot) == before.device.pointer_in(before.at(each), slot)
      }
    }
  }

  claim @at(spot) == before.at(spot)

  if spot is :under(parent, _) { @stays(before, parent) }
}

// Whether one spot's pointer is all that has changed, apart from the block that it gained or lost.
spec fn View.is_repointed(self, before: View, spot: Spot, block: u32, target: u32) -> Bool {
  holder = if spot is :under(parent, _) { before.at(parent) } else { no_block }
  @device.block_size == before.device.block_size
    and (match spot {
      :root(root) => 0 <= root < root_count
      :under(parent, slot) => holder != no_block and parent.height() > 0 and 0 <= slot < @slots()
    })
    and (every root in 0..root_count {
      @map.roots[root] == if spot == :root(root) { target } else { before.map.roots[root] }
    })
    and (every other: u32 {
      other == block or @device.is_used(other) == before.device.is_used(other)
    })
    and every other: u32 {
      every slot in 0..@slots() {
        if other != block and before.device.is_used(other) {
          @device.pointer_in(other, slot)
            == if other == holder and spot is :under(_, at) and at == slot {
              target
            } else {
              before.device.pointer_in(other, slot)
            }
        }
      }
    }
}

// Whether an empty spot has been given a block of zeros that was free.
spec fn View.has_linked(self, before: View, spot: Spot, block: u32) -> Bool {
  before.at(spot) == no_block
    and not before.device.is_used(block)
    and @device.is_used(block)
    and @device.free_count == before.device.free_count - 1
    and (every slot in 0..@slots() { @device.pointer_in(block, slot) == no_block })
    and @is_repointed(before, spot, block, block)
}

// Whether a spot's block, which had nothing below it, has been freed.
spec fn View.has_unlinked(self, before: View, spot: Spot, block: u32) -> Bool {
  before.at(spot) == block
    and block != no_block
    and @device.free_count == before.device.free_count + 1
    and (spot.height() <= 0
      or every slot in 0..@slots() { before.device.pointer_in(block, slot) == no_block })
    and @is_repointed(before, spot, block, no_block)
}

proof fn View.relinked_at(self, before: View, spot: Spot, block: u32, each: Spot) {
  require before.is_sound()
    and (@has_linked(before, spot, block) or @has_unlinked(before, spot, block))
  claim @at(each)
    == if each != spot {
      before.at(each)
    } else if before.at(spot) == no_block {
      block
    } else {
      no_block
    }

  if each is :under(parent, _) { @relinked_at(before, spot, block, parent) }
}

// Linking or unlinking one block changes just that spot, and the count by one.
proof fn View.relinked(self, before: View, spot: Spot, block: u32) {
  require before.is_sound()
    and (@has_linked(before, spot, block) or @has_unlinked(before, spot, block))
  claim @differs_only_at(spot, before)
  claim @at(spot) == if before.at(spot) == no_block { block } else { no_block }
  claim @follows(before)

  // By induction down the pointers, no other spot has changed.
  prove every each: Spot { each == spot or @at(each) == before.at(each) } by {
    @relinked_at(before, spot, block, each)
  }

  @relinked_at(before, spot, block, spot)
  @change_rises(before, spot, spot)
  prove every slot in 0..@slots() {
    @held_at(:under(spot, slot), spot.height() - 1) == 0
      and before.held_at(:under(spot, slot), spot.height() - 1) == 0
  }

  prove @held() + @device.free_count == before.held() + before.device.free_count

  prove @is_sound()

  prove every other: BlockMap { @spares(other, before) } by {
    was = other.on(before.device)
    now = other.on(@device)
    if was.is_sound() and before.is_apart_from(was) {
      prove every each: Spot { now.at(each) == was.at(each) } by { now.stays(was, each) }
    }
  }
}

pub proof fn View.has_nothing(self) {
  require @map.is_empty()
  claim @held() == 0 and @is_sound() and every spot: Spot { @at(spot) == no_block }

  prove every spot: Spot { @at(spot) == no_block }
  prove every root in 0..root_count { @held_at(:root(root), Spot.root(root).height()) == 0 }
}

// A change to the bytes of one of a map's data blocks changes no map.
proof fn View.data_is_no_pointer(self, before: View, spot: Spot) {
  spec block = before.at(spot)

  require before.is_sound() and block != no_block and spot.height() == 0
  require @map.roots == before.map.roots and @device.free_count == before.device.free_count
  require @device.is_used(block) and @device.differs_only_in(block, before.device)

  claim every each: Spot { @at(each) == before.at(each) }
  claim @follows(before)

  prove every each: Spot { @at(each) == before.at(each) } by { @stays(before, each) }
  @counts_as(before)
  prove every other: BlockMap { @spares(other, before) } by {
    was = other.on(before.device)
    now = other.on(@device)
    if was.is_sound() and before.is_apart_from(was) {
      prove every each: Spot { now.at(each) == was.at(each) } by { now.stays(was, each) }
    }
  }
}
