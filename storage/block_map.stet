// Where a file's blocks are, laid out as in ext2. The inode points to the first twelve, and then to
// trees of pointer blocks that are one, two and three levels high. A hole takes no blocks, and a
// pointer block exists only while there's data below it.
//
// An index is a block's position in the file. A data block has height 0.

part contents, paths, spot_lemmas, spots

import ./disk { BlockSize, Disk, no_block, pointer_size }

const direct_count = 12
const max_height = 3
const root_count = direct_count + max_height

type Height = Int where 0 <= it <= max_height

// A pointer block has 2^SlotBits slots.
type SlotBits = Int where 2 <= it <= 13

pub type BlockMap { roots: [u32; root_count] }

// The root that a data block is under, and its position among the data blocks there.
data Route { root: Size, height: Height, offset: Size, slot_bits: SlotBits }

pub fn BlockMap.new() -> BlockMap {
  claim result.is_empty()

  BlockMap { roots: [no_block; root_count] }
}

// The most data blocks that a file can have.
pub fn max_blocks(device: Disk) -> Size {
  direct_count
    + span(device.block_size, 1)
    + span(device.block_size, 2)
    + span(device.block_size, 3)
}

// Returns the data block at an index, or no_block in a hole.
fn BlockMap.find(self, device: Disk, index: Size) -> u32 {
  proved require @on(device).is_sound()
  claim result == @on(device).at(route_of(device.block_size, index).spot(0))
  claim route_of(device.block_size, index).is_valid()

  route = route_to(device.block_size, index)
  var block = @roots[route.root]
  for height in reverse 0..route.height {
    invariant block == @on(device).at(route.spot(height))

    if block != no_block { block = device.pointer(block, route.slot(height)) }
  }

  block
}

// Returns the data block at an index, after allocating it and its pointer blocks if need be.
fn BlockMap.find_or_allocate(edit self, edit device: Disk, index: Size) -> u32 {
  spec before = (old self).on(old device)
  spec path = route_of(old device.block_size, index)
  proved require before.is_sound()
  claim @on(device).follows(before)
  claim result != no_block and result == @on(device).at(path.spot(0))
  claim @on(device).has_filled(before, path, 0)

  route = route_to(device.block_size, index)
  if @roots[route.root] == no_block {
    @roots[route.root] = device.allocate()
    proof @on(device).relinked(before, :root(route.root), @roots[route.root])
  }

  var block = @roots[route.root]
  for height in reverse 0..route.height {
    invariant @on(device).follows(before) and @on(device).has_filled(before, route, height)
    invariant block != no_block and block == @on(device).at(route.spot(height))

    spec earlier = @on(device)
    var child = device.pointer(block, route.slot(height))
    prove child == earlier.at(route.spot(height))
    if child == no_block {
      child = device.allocate()
      device.set_pointer(block, route.slot(height), child)
      proof @on(device).relinked(earlier, route.spot(height), child)
    }

    block = child
  }

  block
}

// Returns how many blocks, of data and of pointers, it would take to fill the indexes first..end.
pub fn BlockMap.missing(self, device: Disk, first: Size, end: Size) -> Size {
  spec view = @on(device)
  proved require view.is_sound()
  claim result == view.lacks(first, end)

  var total: Size = 0
  for index in first..end {
    invariant total == view.lacks(first, index)

    route = route_to(device.block_size, index)
    var block = @roots[route.root]
    for height in reverse 0..route.height + 1 {
      invariant height == 0 or block == view.at(route.spot(height - 1))
      invariant total == view.lacks(first, index) + view.first_lacks(first, index, height)

      proof neighbors_share(device.block_size, first, index, height)
      if block == no_block {
        // Neighbors share their pointer blocks, so each is counted at the first index below it.
        if index == first or route.starts_block(height) { total += 1 }
      } else if height > 0 {
        block = device.pointer(block, route.slot(height - 1))
      }
    }
  }

  total
}

// Frees the data from an index on, and any pointer block that's left empty. Returns how many blocks
// that was.
pub fn BlockMap.cut(edit self, edit device: Disk, from: Size) -> Size {
  spec before = (old self).on(old device)
  proved require before.is_sound()
  claim @on(device).follows(before) and result == before.held() - @on(device).held()
  claim if from == 0 { @is_empty() }

  free_before = device.free_count
  var start = 0
  for root in 0..root_count {
    invariant @on(device).follows(before) and start >= 0
    invariant if from == 0 {
      every done in 0..root { @roots[done] == no_block }
    }

    block = @roots[root]
    if block != no_block
        and not @cut_below(
          edit device,
          block,
          height_of(root),
          from - start,
          proof_only(:root(root)),
        ) {
      spec earlier = @on(device)
      @roots[root] = no_block
      device.free(block)
      proof @on(device).relinked(earlier, :root(root), block)
    }

    start += span(device.block_size, height_of(root))
  }

  device.free_count - free_before
}

// Frees the blocks below a block, apart from those that its first `kept` indexes need. Returns
// whether they need that block too.
fn BlockMap.cut_below(
  self,
  edit device: Disk,
  block: u32,
  height: Height,
  kept: Int,
  spot: ProofOnly<Spot>,
) -> Bool {
  spec before = @on(old device)
  proved require before.is_sound()
    and block != no_block
    and block == before.at(spot)
    and height == spot.height()
  claim @on(device).follows(before)
  claim every other: Spot {
    other.height() < height or @on(device).at(other) == before.at(other)
  }

  claim result
    or height == 0
    or every slot in 0..device.pointers_per_block() { device.pointer_in(block, slot) == no_block }
  claim if kept <= 0 { not result }
  decreases height

  if kept >= span(device.block_size, height) { return true }
  if height == 0 { return false }
  var is_needed = false
  for slot in 0..device.pointers_per_block() {
    invariant @on(device).follows(before)
    invariant every other: Spot {
      other.height() < height or @on(device).at(other) == before.at(other)
    }

    invariant is_needed or every done in 0..slot { device.pointer_in(block, done) == no_block }

    child = device.pointer(block, slot)
    if child == no_block { continue }

    spec whole = @on(device)
    child_kept = kept - slot * span(device.block_size, height - 1)

    // allow(deep-input): the height is at most three.
    if @cut_below(edit device, child, height - 1, child_kept, proof_only(:under(spot, slot))) {
      is_needed = true
    } else {
      spec earlier = @on(device)
      prove every done in 0..slot {
        device.pointer_in(block, done) == whole.device.pointer_in(block, done)
      } by {
        prove earlier.at(:under(spot, done)) == whole.at(:under(spot, done))
      }

      prove earlier.at(:under(spot, slot)) == child and earlier.at(spot) == block
      proof earlier.sound_at(:under(spot, slot), spot)
      device.set_pointer(block, slot, no_block)
      device.free(child)
      proof @on(device).relinked(earlier, :under(spot, slot), child)
    }
  }

  is_needed
}

// Counts the blocks of data and of pointers, by following every pointer on the disk.
pub fn BlockMap.count(self, device: Disk) -> Size {
  proved require @on(device).is_sound()
  claim result == @on(device).held()

  var total: Size = 0
  for root, block in @roots {
    total += @count_below(device, block, height_of(root), proof_only(:root(root)))
  }

  total
}

fn BlockMap.count_below(
  self,
  device: Disk,
  block: u32,
  height: Height,
  spot: ProofOnly<Spot>,
) -> Size {
  spec view = @on(device)
  proved require view.is_sound() and block == view.at(spot) and height == spot.height()
  claim result == view.held_at(spot, height)
  decreases height

  if block == no_block { return 0 }
  if height == 0 { return 1 }
  var total: Size = 1
  for slot in 0..device.pointers_per_block() {
    invariant total
      == 1 + range_list(0, slot).sum(done => view.held_at(:under(spot, done), height - 1))

    // allow(deep-input): the height is at most three.
    total += @count_below(
      device,
      device.pointer(block, slot),
      height - 1,
      proof_only(:under(spot, slot)),
    )
  }

  total
}

fn route_to(block_size: BlockSize, index: Size) -> Route {
  claim result == route_of(block_size, index) and result.is_valid()
  claim 1 << result.slot_bits == block_size / pointer_size

  slot_bits = slot_bits_of(block_size)
  if index < direct_count {
    return Route { root: index, height: 0, offset: 0, slot_bits }
  }

  var offset = index - direct_count
  for height in 1..=max_height {
    if offset < span(block_size, height) {
      return Route { root: direct_count + height - 1, height, offset, slot_bits }
    }

    offset -= span(block_size, height)
  }

  panic("callers keep an index below max_blocks")
}

// Which of a pointer block's slots the route takes, to a child of this height.
fn Route.slot(self, child_height: Height) -> Size {
  claim result < 1 << @slot_bits

  (@offset >> (child_height * @slot_bits)) & ((1 << @slot_bits) - 1)
}

// Whether the route leads to the first index below its block of this height.
fn Route.starts_block(self, height: Height) -> Bool {
  @offset & ((1 << (height * @slot_bits)) - 1) == 0
}

fn height_of(root: Size) -> Height {
  if root < direct_count { 0 } else { root - direct_count + 1 }
}

// The number of indexes below a block of this height.
fn span(block_size: BlockSize, height: Height) -> Size {
  claim result >= 1

  1 << (height * slot_bits_of(block_size))
}

fn slot_bits_of(block_size: BlockSize) -> SlotBits {
  claim 1 << result == block_size / pointer_size
  claim never panics

  u64(block_size / pointer_size).trailing_zeros()
}
