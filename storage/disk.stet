// A simulated disk. It takes memory only for as many blocks as have been in use at once.

// The upper limit keeps the largest file's size within a Size.
pub type BlockSize = Int where 16 <= it <= 32768 and it.is_power_of_two()

// Blocks are numbered from 1, so a block of zeros is a block of pointers to nothing.
pub const no_block: u32 = 0
pub const pointer_size = 4

pub type Disk {
  pub readonly block_size: BlockSize,
  pub readonly free_count: u32,
  // The highest block that has ever been in use.
  highest: u32 = 0,
  bytes: List<u8> = [],
  freed: List<u32> = [],
}
  claim @bytes.size == @highest * @block_size
  claim every j, block in @freed {
    1 <= block <= @highest and every i in 0..j { @freed[i] != block }
  }
  claim every method { @block_size == old @block_size }

pub fn Disk.new(block_count: u32, block_size: BlockSize) -> Disk {
  Disk { block_size, free_count: block_count }
}

// Returns a block of zeros.
pub fn Disk.allocate(edit self) -> u32 {
  require @free_count > 0
  claim @free_count == old @free_count - 1
  claim not (old self).is_used(result) and @is_used(result)
  claim every slot in 0..@pointers_per_block() { @pointer_in(result, slot) == no_block }
  claim @differs_only_in(result, old self)

  @free_count -= 1
  if @freed.pop() is some(block) {
    @clear(block, 0)
    return block
  }

  @bytes.grow_by(@block_size, 0)
  @highest += 1
  @highest
}

pub fn Disk.free(edit self, block: u32) {
  proved require @is_used(block)
  claim @free_count == old @free_count + 1 and not @is_used(block)
  claim @differs_only_in(block, old self)

  @freed.push(block)
  @free_count += 1
}

pub fn Disk.contents(self, block: u32) -> [u8] { @bytes[@start_of(block)..][..@block_size] }

pub fn Disk.write(edit self, block: u32, at: Size, bytes: [u8]) {
  require at + bytes.size <= @block_size
  proved require @is_used(block) and at + bytes.size <= @block_size
  claim @free_count == old @free_count and @is_used(block)
  claim @differs_only_in(block, old self)

  start = @start_of(block) + at
  @bytes[start..start + bytes.size].copy_from(bytes)
}

// Fills a block with zeros from an offset to its end.
pub fn Disk.clear(edit self, block: u32, from: Size) {
  proved require @is_used(block) and from <= @block_size
  claim @free_count == old @free_count and @is_used(block)
  claim if from == 0 {
    every slot in 0..@pointers_per_block() { @pointer_in(block, slot) == no_block }
  }

  claim @differs_only_in(block, old self)

  start = @start_of(block)
  @bytes[start + from..start + @block_size].fill(0)
}

pub fn Disk.pointers_per_block(self) -> Size { @block_size / pointer_size }

pub fn Disk.pointer(self, block: u32, slot: Size) -> u32 {
  proved require @is_used(block) and slot < @pointers_per_block()
  claim result == @pointer_in(block, slot)

  @bytes.load_le32(@start_of(block) + slot * pointer_size)
}

pub fn Disk.set_pointer(edit self, block: u32, slot: Size, target: u32) {
  proved require @is_used(block) and slot < @pointers_per_block()
  claim @free_count == old @free_count and @is_used(block)
  claim every other in 0..@pointers_per_block() {
    @pointer_in(block, other)
      == if other == slot { target } else { (old self).pointer_in(block, other) }
  }

  claim @differs_only_in(block, old self)

  @bytes.store_le32(@start_of(block) + slot * pointer_size, target)
}

fn Disk.start_of(self, block: u32) -> Int { (Int(block) - 1) * @block_size }

pub spec fn Disk.is_used(self, block: u32) -> Bool {
  opaque

  claim if result { block != no_block }

  1 <= block <= @highest and not @freed.has(block)
}

// What a block's slot holds, if it's read as a pointer.
pub spec fn Disk.pointer_in(self, block: u32, slot: Int) -> u32 {
  opaque

  at = (Int(block) - 1) * @block_size + slot * pointer_size
  if 0 <= at <= @bytes.size - pointer_size { @bytes.load_le32(at) } else { no_block }
}

// Whether every other block is used or free as it was before, and if it's used, points where it
// did.
pub spec fn Disk.differs_only_in(self, block: u32, before: Disk) -> Bool {
  @block_size == before.block_size
    and (every other: u32 { other == block or @is_used(other) == before.is_used(other) })
    and every other: u32 {
      every slot in 0..@pointers_per_block() {
        if other != block and before.is_used(other) {
          @pointer_in(other, slot) == before.pointer_in(other, slot)
        }
      }
    }
}
