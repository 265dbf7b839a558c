// A simulated disk. It takes memory only for as many blocks as have been in use at once.

// The upper limit keeps the largest file's size within a Size.
pub type BlockSize = Int where 16 <= it <= 32768 and it.is_power_of_two()

// Blocks are numbered from 1, so a block of zeros is a block of pointers to nothing.
pub const no_block: u32 = 0
pub const pointer_size = 4

pub type Disk {
  pub readonly block_size: BlockSize,
  pub readonly free_count: u32,
  bytes: List<u8> = [],
  freed: List<u32> = [],
}

pub fn Disk.new(block_count: u32, block_size: BlockSize) -> Disk {
  Disk { block_size, free_count: block_count }
}

// Returns a block of zeros.
pub fn Disk.allocate(edit self) -> u32 {
  require @free_count > 0

  @free_count -= 1
  if @freed.pop() is some(block) {
    @contents(block).fill(0)
    return block
  }

  @bytes.grow_by(@block_size, 0)
  u32(@bytes.size / @block_size)
}

pub fn Disk.free(edit self, block: u32) {
  @freed.push(block)
  @free_count += 1
}

pub fn Disk.contents(self, block: u32) -> edit [u8] {
  @bytes[(Int(block) - 1) * @block_size..Int(block) * @block_size]
}

pub fn Disk.pointers_per_block(self) -> Size { @block_size / pointer_size }

pub fn Disk.pointer(self, block: u32, slot: Size) -> u32 {
  @contents(block).load_le32(slot * pointer_size)
}

pub fn Disk.set_pointer(edit self, block: u32, slot: Size, target: u32) {
  @contents(block).store_le32(slot * pointer_size, target)
}
