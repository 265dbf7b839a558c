// A block map as the proofs see it: which block is at each spot. Nothing here is compiled.

part of block_map

// A place for a pointer, named by the way to it: one of the inode's, or a slot of the block that's
// at another spot.
pub spec type Spot = root(Int) | under(Spot, Int)

pub spec fn Spot.height(self) -> Int {
  claim result <= max_height

  match self {
    :root(root) => if direct_count <= root < root_count { root - direct_count + 1 } else { 0 }
    :under(parent, _) => parent.height() - 1
  }
}

// A block map, with the disk as it is at one moment.
pub spec data View { map: BlockMap, device: Disk }

pub spec fn BlockMap.on(self, device: Disk) -> View { View { map: self, device } }

spec fn View.slots(self) -> Int { @device.block_size / pointer_size }

// Follows the pointers on the disk to a spot. Returns no_block if there's nothing there.
pub spec fn View.at(self, spot: Spot) -> u32 {
  opaque

  match spot {
    :root(root) => if 0 <= root < root_count { @map.roots[root] } else { no_block }
    :under(parent, slot) => if @at(parent) != no_block
        and parent.height() > 0
        and 0 <= slot < @slots() {
      @device.pointer_in(@at(parent), slot)
    } else {
      no_block
    }
  }
}

// The number of blocks that the pointers lead to, of data and of pointers.
pub spec fn View.held(self) -> Int {
  opaque

  range_list(0, root_count).sum(root => @held_at(:root(root), Spot.root(root).height()))
}

spec fn View.held_at(self, spot: Spot, height: Int) -> Int {
  opaque

  decreases height

  if @at(spot) == no_block { return 0 }
  if height <= 0 { return 1 }
  1 + range_list(0, @slots()).sum(slot => @held_at(:under(spot, slot), height - 1))
}

// Whether each of a map's blocks is in use, and is at only one spot.
pub spec fn View.is_sound(self) -> Bool {
  opaque

  (every spot: Spot { @at(spot) == no_block or @device.is_used(@at(spot)) }) and every a: Spot {
    every b: Spot { @at(a) == no_block or @at(a) != @at(b) or a == b }
  }
}

// Whether two maps have no block in common.
pub spec fn View.is_apart_from(self, other: View) -> Bool {
  opaque

  every a: Spot {
    every b: Spot { @at(a) == no_block or @at(a) != other.at(b) }
  }
}

// Whether a change has kept this map sound, has taken from the disk or given back exactly as many
// blocks as the map gained or lost, and has done nothing to any other file's map.
pub spec fn View.follows(self, before: View) -> Bool {
  @is_sound()
    and @device.block_size == before.device.block_size
    and @held() + @device.free_count == before.held() + before.device.free_count
    and every other: BlockMap { @spares(other, before) }
}

// Whether another map, if it was sound and apart from this one, still is, and has the same blocks.
pub spec fn View.spares(self, other: BlockMap, before: View) -> Bool {
  was = other.on(before.device)
  now = other.on(@device)
  not (was.is_sound() and before.is_apart_from(was))
    or (now.is_sound()
      and @is_apart_from(now)
      and every spot: Spot { now.at(spot) == was.at(spot) })
}

pub spec fn BlockMap.is_empty(self) -> Bool {
  every block in @roots { block == no_block }
}
