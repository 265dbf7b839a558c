// The nodes of a tree on disk. Each node follows its children, so a tree's root comes last. Numbers
// are little-endian, and a varint is LEB128.
//
// A record:
//   1 byte    0, 0, and then three flags for files and three for blocks, which say whether the meter
//             has a deadline, a hard limit and a soft limit (highest bit first)
//   4 bytes   the id
//   varints   for blocks and then files: the usage, and those that it has of the soft limit, the
//             hard limit and the deadline (zigzag, in microseconds since 1970)
//
// A branch:
//   1 byte    1, 0, three bits for the width of a distance less one, and three for the position of
//             the digit that picks a child
//   2 bytes   a bit for each digit that has a child
//   the rest  for each child, in order of digit, how far before the branch it starts
import leb128
import ./account { Account, follows_default }
import ./digits { Position, digit_at, first_difference, radix }
import ./meter { Limit, Meter }
import ./tree { Leaf }

const is_branch: u8 = 0x80
const has_soft: u8 = 1
const has_hard: u8 = 2
const has_deadline: u8 = 4
const flags_per_meter = 3

pub type Record = Leaf<Account>

// `distances` has `width` bytes for each bit that's set in `digits`.
pub type Branch { position: Position, digits: u16, width: Width, distances: [u8] }
  where distances.size == width * digits.count_ones()

type Width = Int where 1 <= it <= 8

pub type Node = record(Record) | branch(Branch)

// Appends the tree of some records that are in order of id, and returns the offset of its root.
pub fn write_tree(records: [Record], edit out: List<u8>) -> Size {
  require not records.is_empty()
  decreases records.size

  if records.size == 1 { return write_record(records[0], edit out) }

  position = first_difference(records[0].id, records[records.size - 1].id)
  var children = [0; radix], child_count = 0, digits = u16(0), done = 0
  while done < records.size {
    digit = digit_at(records[done].id, position)
    size = records[done..].partition_point(record => digit_at(record.id, position) == digit)

    // allow(deep-input): each level branches on a lower digit, and an id has eight.
    children[child_count] = write_tree(records[done..done + size], edit out)
    child_count += 1
    digits |= u16(1) << digit
    done += size
  }

  write_branch(position, digits, children[..child_count], edit out)
}

fn write_branch(position: Position, digits: u16, children: [Int], edit out: List<u8>) -> Size {
  start = out.size
  width = u64(start - children[0]).bit_width().ceil_div(8)  // The first child is the farthest.
  out.push(is_branch | u8((width - 1) << 3) | position)
  out.put_le16(digits)
  for child in children { out.extend(u64(start - child).le_bytes()[..width]) }
  start
}

fn write_record(record: Record, edit out: List<u8>) -> Size {
  start = out.size
  out.push(flags_of(record.value.blocks) | (flags_of(record.value.files) << flags_per_meter))
  out.put_le32(record.id)
  write_meter(record.value.blocks, edit out)
  write_meter(record.value.files, edit out)
  start
}

fn flags_of(gauge: Meter) -> u8 {
  var flags = u8(0)
  if gauge.limit.soft is not none { flags |= has_soft }
  if gauge.limit.hard is not none { flags |= has_hard }
  if gauge.deadline is not none { flags |= has_deadline }
  flags
}

fn write_meter(gauge: Meter, edit out: List<u8>) {
  leb128.put(edit out, u64(gauge.used))
  if gauge.limit.soft is some(soft) { leb128.put(edit out, u64(soft)) }
  if gauge.limit.hard is some(hard) { leb128.put(edit out, u64(hard)) }
  if gauge.deadline is some(deadline) { leb128.put_zigzag(edit out, deadline.micros()) }
}

// Reads the node that starts at `at`, and moves past it. Returns none if it's cut short or holds a
// value that's impossible.
pub fn read_node(bytes: [u8], edit at: Int) -> Node? {
  claim never panics
  claim if result is not none { at > old at }

  head = try bytes.get(at)
  if head & is_branch == 0 {
    id = try bytes.le32(at + 1)
    at += 5
    blocks = try read_meter(bytes, head, edit at)
    files = try read_meter(bytes, head >> flags_per_meter, edit at)
    value = Account {
      blocks,
      files,
      blocks_from_default: follows_default(blocks.limit, false),
      files_from_default: follows_default(files.limit, false),
    }

    return :record(Leaf { id, value })
  }

  digits = try bytes.le16(at + 1)
  width = Int((head >> 3) & 7) + 1
  distances = try bytes.slice(at + 3, at + 3 + width * digits.count_ones())
  at += 3 + distances.size
  :branch(Branch { position: head & 7, digits, width, distances })
}

fn read_meter(bytes: [u8], flags: u8, edit at: Int) -> Meter? {
  used = try read_count(bytes, edit at)
  var limit = Limit {}, deadline: Moment? = none
  if flags & has_soft != 0 { limit.soft = try read_count(bytes, edit at) }
  if flags & has_hard != 0 { limit.hard = try read_count(bytes, edit at) }
  if flags & has_deadline != 0 {
    deadline = try Moment.checked_from_micros(leb128.from_zigzag(try leb128.read(bytes, edit at)))
  }

  Meter.restore(used, limit, deadline)
}

fn read_count(bytes: [u8], edit at: Int) -> Size? { Size.of(try leb128.read(bytes, edit at)) }

// Returns how far before the branch the child for an id starts, or none if there's no such child.
pub fn Branch.distance_to(self, id: u32) -> u64? {
  claim never panics

  bit = u16(1) << digit_at(id, @position)
  if @digits & bit == 0 { return none }

  earlier_children = (@digits & (bit - 1)).count_ones()
  prove earlier_children < @digits.count_ones() by bits
  @distances[earlier_children * @width..][..@width].load_le64_padded()
}
