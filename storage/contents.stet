// A file's bytes, in its data blocks.

part of block_map

// Writes bytes at an offset, and allocates whatever blocks they lack.
pub fn BlockMap.write(edit self, edit device: Disk, offset: Size, bytes: [u8]) {
  spec before = (old self).on(old device)
  spec size = old device.block_size
  proved require before.is_sound() and not bytes.is_empty()
  claim @on(device).follows(before)
  claim @on(device).held()
    == before.held() + before.lacks(offset / size, (offset + bytes.size).ceil_div(size))

  block_size = device.block_size
  first = offset / block_size
  for index in first..(offset + bytes.size).ceil_div(block_size) {
    invariant @on(device).follows(before) and @on(device).has_filled_range(before, first, index)
    invariant device.free_count == before.device.free_count - before.lacks(first, index)

    proof @on(device).gaps_were_counted(before, first, index, 0)
    block = @find_or_allocate(edit device, index)
    piece = piece_in(index, block_size, offset, bytes.size)
    spec filled = @on(device)
    device.write(block, piece.in_block, bytes[piece.in_buffer..][..piece.size])
    proof @on(device).data_is_no_pointer(filled, route_of(block_size, index).spot(0))
  }
}

// Fills the buffer from an offset. A hole reads as zeros.
pub fn BlockMap.read(self, device: Disk, offset: Size, edit buffer: [u8]) {
  proved require @on(device).is_sound()

  block_size = device.block_size
  for index in offset / block_size..(offset + buffer.size).ceil_div(block_size) {
    block = @find(device, index)
    piece = piece_in(index, block_size, offset, buffer.size)
    edit target = buffer[piece.in_buffer..][..piece.size]
    if block == no_block {
      target.fill(0)
    } else {
      target.copy_from(device.contents(block)[piece.in_block..][..piece.size])
    }
  }
}

// Writes zeros from an offset to the end of its block, unless that's a hole.
pub fn BlockMap.clear_rest_of_block(self, edit device: Disk, offset: Size) {
  spec before = @on(old device)
  proved require before.is_sound()
  claim @on(device).follows(before) and @on(device).held() == before.held()

  index = offset / device.block_size
  block = @find(device, index)
  if block == no_block { return }
  device.clear(block, offset % device.block_size)
  proof @on(device).data_is_no_pointer(before, route_of(device.block_size, index).spot(0))
}

// The part of a read or a write that falls in one block.
data Piece { in_block: Size, in_buffer: Size, size: Size }

fn piece_in(index: Size, block_size: BlockSize, offset: Size, total: Size) -> Piece {
  claim result.in_block + result.size <= block_size

  block_start = index * block_size
  start = max(offset, block_start)
  end = min(offset + total, block_start + block_size)
  Piece { in_block: start - block_start, in_buffer: start - offset, size: end - start }
}
