// Where a file's blocks are, laid out as in ext2. The inode points to the first twelve, and then to
// trees of pointer blocks that are one, two and three levels high. A hole takes no blocks, and a
// pointer block exists only while there's data below it.
//
// An index is a block's position in the file. A data block has height 0.
import ./disk { Disk, no_block }

const direct_count = 12
const max_height = 3
const root_count = direct_count + max_height

type Height = Int where 0 <= it <= max_height

pub type BlockMap { roots: [u32; root_count] }

// The root that a data block is under, and its position among the data blocks there.
data Route { root: Size, height: Height, offset: Size }

pub fn BlockMap.new() -> BlockMap { BlockMap { roots: [no_block; root_count] } }

// The most data blocks that a file can have.
pub fn max_blocks(device: Disk) -> Size {
  direct_count + span(device, 1) + span(device, 2) + span(device, 3)
}

// Returns the data block at an index, or no_block in a hole.
pub fn BlockMap.find(self, device: Disk, index: Size) -> u32 {
  route = route_to(device, index)
  var block = @roots[route.root]
  for height in reverse 0..route.height {
    if block == no_block { break }
    block = device.pointer(block, slot_for(device, route.offset, height))
  }

  block
}

// Returns the data block at an index, after allocating it and its pointer blocks if need be.
pub fn BlockMap.find_or_allocate(edit self, edit device: Disk, index: Size) -> u32 {
  route = route_to(device, index)
  if @roots[route.root] == no_block { @roots[route.root] = device.allocate() }
  var block = @roots[route.root]
  for height in reverse 0..route.height {
    slot = slot_for(device, route.offset, height)
    var child = device.pointer(block, slot)
    if child == no_block {
      child = device.allocate()
      device.set_pointer(block, slot, child)
    }

    block = child
  }

  block
}

// Returns how many blocks, of data and of pointers, it would take to fill the indexes first..end.
pub fn BlockMap.missing(self, device: Disk, first: Size, end: Size) -> Size {
  var total: Size = 0
  for index in first..end {
    route = route_to(device, index)
    var block = @roots[route.root]
    for height in reverse 0..route.height + 1 {
      if block == no_block {
        // Neighbors share their pointer blocks, so each is counted at the first index below it.
        if index == first or route.offset & (span(device, height) - 1) == 0 { total += 1 }
      } else if height > 0 {
        block = device.pointer(block, slot_for(device, route.offset, height - 1))
      }
    }
  }

  total
}

// Frees the data from an index on, and any pointer block that's left empty. Returns how many blocks
// that was.
pub fn BlockMap.cut(edit self, edit device: Disk, from: Size) -> Size {
  free_before = device.free_count
  var start = 0
  for root in 0..root_count {
    @roots[root] = cut_below(edit device, @roots[root], height_of(root), from - start)
    start += span(device, height_of(root))
  }

  device.free_count - free_before
}

// Frees all but the first `kept` indexes below a block. Returns the block, or no_block if it's
// gone.
fn cut_below(edit device: Disk, block: u32, height: Height, kept: Int) -> u32 {
  decreases height

  if block == no_block or kept >= span(device, height) { return block }
  if height > 0 {
    var is_needed = false
    for slot in 0..device.pointers_per_block() {
      child = device.pointer(block, slot)
      if child == no_block { continue }

      // allow(deep-input): the height is at most three.
      if cut_below(edit device, child, height - 1, kept - slot * span(device, height - 1))
          == no_block {
        device.set_pointer(block, slot, no_block)
      } else {
        is_needed = true
      }
    }

    if is_needed { return block }
  }

  device.free(block)
  no_block
}

// Counts the blocks of data and of pointers, by following every pointer on the disk.
pub fn BlockMap.count(self, device: Disk) -> Size {
  var total: Size = 0
  for root, block in @roots { total += count_below(device, block, height_of(root)) }
  total
}

fn count_below(device: Disk, block: u32, height: Height) -> Size {
  decreases height

  if block == no_block { return 0 }
  if height == 0 { return 1 }
  var total: Size = 1
  for slot in 0..device.pointers_per_block() {
    // allow(deep-input): the height is at most three.
    total += count_below(device, device.pointer(block, slot), height - 1)
  }

  total
}

fn route_to(device: Disk, index: Size) -> Route {
  if index < direct_count { return Route { root: index, height: 0, offset: 0 } }
  var offset = index - direct_count
  for height in 1..=max_height {
    if offset < span(device, height) {
      return Route { root: direct_count + height - 1, height, offset }
    }

    offset -= span(device, height)
  }

  panic("callers keep an index below max_blocks")
}

fn height_of(root: Size) -> Height {
  if root < direct_count { 0 } else { root - direct_count + 1 }
}

// The number of indexes below a block of this height.
fn span(device: Disk, height: Height) -> Size { 1 << (height * slot_bits(device)) }

// Which of a pointer block's slots leads toward an offset, if its children have this height.
fn slot_for(device: Disk, offset: Size, child_height: Height) -> Size {
  (offset >> (child_height * slot_bits(device))) & (device.pointers_per_block() - 1)
}

fn slot_bits(device: Disk) -> Int { u64(device.pointers_per_block()).trailing_zeros() }
