// With blocks of 16 bytes, a pointer block has four slots. The three trees then start at the
// indexes 12, 16 and 32, and a file ends at 96.
fn small_disk() -> Disk { Disk(1000, 16) }

fn fill(edit map: BlockMap, edit device: Disk, first: Size, end: Size) {
  for index in first..end { _ = map.find_or_allocate(edit device, index) }
}

fn cost_alone(first: Size, end: Size) -> Size { BlockMap().missing(Disk(0, 1024), first, end) }

// These are ext2's numbers, for blocks of 1 KiB.
test cost_alone {
  0, 12          => 12
  0, 13          => 14
  0, 268         => 269
  0, 269         => 272
  0, 1024        => 1029
  65_803, 65_804 => 3
  65_804, 65_805 => 4
  65_803, 65_805 => 7
}

expect max_blocks(small_disk()) == 96
expect max_blocks(Disk(0, 1024)) == 16_843_020

test "every range takes as many blocks as predicted, whatever is there already" {
  var device = small_disk(), map = BlockMap()
  for index in each<List<Size>>([], [0, 13, 21, 50, 95], [15, 16, 31, 32, 47, 48]) {
    _ = map.find_or_allocate(edit device, index)
  }

  for first in 0..96 {
    for end in first..=96 {
      var changed = copy map, scratch = copy device
      fill(edit changed, edit scratch, first, end)
      expect map.missing(device, first, end) == device.free_count - scratch.free_count
      expect changed.count(scratch) == 1000 - scratch.free_count
    }
  }
}

test "a cut keeps the earlier blocks, and frees the rest with their pointer blocks" {
  first = each(0, 14, 22, 53)
  for from in 0..=96 {
    var device = small_disk(), map = BlockMap()
    fill(edit map, edit device, first, 96)
    blocks = List.filled_by(96, index => map.find(device, index))
    held = map.count(device)
    needed = BlockMap().missing(device, first, max(first, from))

    expect map.cut(edit device, from) == held - needed
    expect map.count(device) == needed and device.free_count == 1000 - needed
    for index, block in blocks {
      expect map.find(device, index) == if index < from { block } else { no_block }
    }
  }
}

test "a block that's reused shows nothing of what it held" {
  var device = Disk(1, 16)
  block = device.allocate()
  device.write(block, 0, [u8('s'); 16])
  device.free(block)
  expect device.allocate() == block and device.contents(block).all(byte => byte == 0)
}
