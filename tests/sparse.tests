// Writes and cuts one sparse file at every block size, beside a model that keeps only the bytes
// that were written. It works where one pointer block's range ends and the next begins, which is
// far beyond what tests/model.tests can hold once the blocks are of a real size.
import quota { Owners }
import random { Rng }
import quota/filesystem { BlockSize, FileId, FileSystem }

const now = Moment.epoch()
const disk_blocks = 1000

// Each change falls within this many bytes of an edge.
const reach = 40

type Model {
  block_size: BlockSize,
  size: Size = 0,
  bytes: Map<Int, u8> = Map(),
  // The indexes of the data blocks. A cut inside a block keeps it, even if only zeros are left.
  written: Set<Int> = Set(),
}

// The number of data blocks below a pointer block at this level.
fn Model.span(self, level: Int) -> Int {
  if level == 0 { 1 } else { @block_size / 4 * @span(level - 1) }
}

// The index of the first data block in the tree with this many levels.
fn Model.first_index(self, levels: Int) -> Int {
  if levels == 1 { 12 } else { @first_index(levels - 1) + @span(levels - 1) }
}

fn Model.max_size(self) -> Int { @first_index(4) * @block_size }

// The ends of the file, and where each tree starts its first, second and last block at each level.
fn Model.edges(self) -> List<Int> {
  var indexes: List<Int> = [0, @first_index(4)]
  for levels in 1..=3 {
    first = @first_index(levels)
    indexes.push(first)
    for level in 0..levels {
      indexes.push(first + @span(level))
      indexes.push(first + @span(levels) - @span(level))
    }
  }

  indexes.map(index => index * @block_size)
}

// Names each pointer block by its tree, its level and its position there, and counts the names.
fn Model.blocks(self) -> Int {
  var names = Set<(Int, Int, Int)>()
  for index in @written {
    for levels in 1..=3 {
      position = index - @first_index(levels)
      if not 0 <= position < @span(levels) { continue }
      for level in 1..=levels { names.add((levels, level, position / @span(level))) }
    }
  }

  @written.size + names.size
}

fn take_step(edit fs: FileSystem, id: FileId, edit model: Model, edit rng: Rng) {
  edges = model.edges()
  at = (edges[rng.below(edges.size)] + rng.below(2 * reach) - reach).clamp(0, model.max_size())
  if rng.below(4) == 0 {
    fs.truncate(id, at)
    model.size = at
    model.bytes.retain((offset, _) => offset < at)
    model.written.retain(index => index * model.block_size < at)
  } else {
    size = min(rng.below(reach), model.max_size() - at)
    bytes = List.filled_by(size, _ => u8(1 + rng.below(255)))
    fs.write(id, at, bytes, now)
    for i, byte in bytes {
      model.bytes[at + i] = byte
      model.written.add((at + i) / model.block_size)
      model.size = max(model.size, at + i + 1)
    }
  }
}

fn expect_same(fs: FileSystem, id: FileId, model: Model) {
  blocks = model.blocks()
  expect fs.stat(id)?.size == model.size and fs.stat(id)?.blocks == blocks
  expect fs.free_blocks() == disk_blocks - blocks
  for edge in model.edges() {
    from = max(edge - reach, 0)
    var buffer = [u8('?'); 3 * reach]
    size = fs.read(id, from, edit buffer)
    expect size == (model.size - from).clamp(0, buffer.size)
    expect buffer[..size] == List.filled_by(size, i => model.bytes.get(from + i) else 0)
  }
}

test "a sparse file agrees with the model at every block size" {
  block_size = each<BlockSize>(16, 32, 64, 128, 256, 512, 1024, 2048, 4096, 8192, 16384, 32768)
  var model = Model { block_size }, rng = random.new(u64(block_size))
  var fs = FileSystem(disk_blocks, block_size)
  id = fs.create(Owners { user: 1000, group: 100 }, now)
  expect fs.max_file_size() == model.max_size()
  for _ in 0..300 {
    take_step(edit fs, id, edit model, edit rng)
    expect_same(fs, id, model)
  }
}
