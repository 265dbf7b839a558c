// The nodes of a tree on disk. Each node follows its children, so a tree's root comes last. Numbers
// are little-endian, and a varint is LEB128.
//
// A record:
//   1 byte    0, whether the owner is exempt, and then three flags for files and three for blocks,
//             which say whether there's a deadline, a hard limit and a soft limit (highest bit first)
//   4 bytes   the id
//   varints   for blocks and then files: the usage, and those that it has of the soft limit, the
//             hard limit and the deadline (zigzag, in microseconds since 1970)
// The limits are the owner's own. Those in force follow from them, the mark and the default.
//
// A branch:
//   1 byte    1, 0, three bits for the width of a distance less one, and three for the position of
//             the digit that picks a child
//   2 bytes   a bit for each digit that has a child
//   the rest  for each child, in order of digit, how far before the branch it starts
//
// A default, which goes in the header, for blocks and then files:
//   1 byte    a record's flags for a hard limit and a soft limit
//   varints   those that it has of the soft limit and the hard limit
import leb128
import ./account { Account, Limits, follows_default }
import ./digits { Position, digit_at, first_difference, radix }
import ./meter { Limit, Meter }
import ./tree { Leaf }

const is_branch: u8 = 0x80
const has_mark: u8 = 0x40
const has_soft: u8 = 1
const has_hard: u8 = 2
const has_deadline: u8 = 4
const flags_per_meter = 3

pub type Record = Leaf<Account>

// `distances` has `width` bytes for each bit that's set in `digits`.
pub type Branch { position: Position, digits: u16, width: Width, distances: [u8] }
  where distances.size == width * digits.count_ones()

type Width = Int where 1 <= it <= 8

pub type Node = record(Record) | branch(Branch)

// Appends the tree of some records that are in order of id, and returns the offset of its root.
pub fn write_tree(records: [Record], edit out: List<u8>) -> Size {
  require not records.is_empty()
  decreases records.size

  if records.size == 1 { return write_record(records[0], edit out) }

  position = first_difference(records[0].id, records[records.size - 1].id)
  var children = [0; radix], child_count = 0, digits = u16(0), done = 0
  while done < records.size {
    digit = digit_at(records[done].id, position)
    size = records[done..].partition_point(record => digit_at(record.id, position) == digit)

    // allow(deep-input): each level branches on a lower digit, and an id has eight.
    children[child_count] = write_tree(records[done..done + size], edit out)
    child_count += 1
    digits |= u16(1) << digit
    done += size
  }

  write_branch(position, digits, children[..child_count], edit out)
}

fn write_branch(position: Position, digits: u16, children: [Int], edit out: List<u8>) -> Size {
  start = out.size
  width = u64(start - children[0]).bit_width().ceil_div(8)  // The first child is the farthest.
  out.push(is_branch | u8((width - 1) << 3) | position)
  out.put_le16(digits)
  for child in children { out.extend(u64(start - child).le_bytes()[..width]) }
  start
}

fn write_record(record: Record, edit out: List<u8>) -> Size {
  start = out.size
  stored = record.value
  own = stored.own_limits()
  mark = if stored.is_exempt { has_mark } else { 0 }
  out.push(
    mark
      | meter_flags(stored.blocks, own.blocks)
      | (meter_flags(stored.files, own.files) << flags_per_meter)
  )
  out.put_le32(record.id)
  write_meter(stored.blocks, own.blocks, edit out)
  write_meter(stored.files, own.files, edit out)
  start
}

pub fn write_default(default: Limits, edit out: List<u8>) {
  for limit in [default.blocks, default.files] {
    out.push(limit_flags(limit))
    write_limit(limit, edit out)
  }
}

fn meter_flags(gauge: Meter, own: Limit) -> u8 {
  limit_flags(own) | (if gauge.deadline is none { 0 } else { has_deadline })
}

fn limit_flags(limit: Limit) -> u8 {
  var flags = u8(0)
  if limit.soft is not none { flags |= has_soft }
  if limit.hard is not none { flags |= has_hard }
  flags
}

fn write_meter(gauge: Meter, own: Limit, edit out: List<u8>) {
  leb128.put(edit out, u64(gauge.used))
  write_limit(own, edit out)
  if gauge.deadline is some(deadline) { leb128.put_zigzag(edit out, deadline.micros()) }
}

fn write_limit(limit: Limit, edit out: List<u8>) {
  if limit.soft is some(soft) { leb128.put(edit out, u64(soft)) }
  if limit.hard is some(hard) { leb128.put(edit out, u64(hard)) }
}

// Reads the node that starts at `at`, and moves past it. Returns none if it's cut short or holds a
// value that's impossible.
pub fn read_node(bytes: [u8], default: Limits, edit at: Int) -> Node? {
  claim never panics
  claim if result is not none { at > old at }
  claim if result is some(:record(record)) { record.value.is_under(default) }

  head = try bytes.get(at)
  if head & is_branch == 0 {
    id = try bytes.le32(at + 1)
    at += 5
    is_exempt = head & has_mark != 0
    (blocks, blocks_from_default) = try read_meter(bytes, head, is_exempt, default.blocks, edit at)
    (files, files_from_default) =
      try read_meter(bytes, head >> flags_per_meter, is_exempt, default.files, edit at)
    value = Account { blocks, files, blocks_from_default, files_from_default, is_exempt }
    return :record(Leaf { id, value })
  }

  digits = try bytes.le16(at + 1)
  width = Int((head >> 3) & 7) + 1
  distances = try bytes.slice(at + 3, at + 3 + width * digits.count_ones())
  at += 3 + distances.size
  :branch(Branch { position: head & 7, digits, width, distances })
}

// Returns a meter, and whether its limit comes from the default.
fn read_meter(
  bytes: [u8],
  flags: u8,
  is_exempt: Bool,
  default: Limit,
  edit at: Int,
) -> (Meter, Bool)? {
  used = try read_count(bytes, edit at)
  own = try read_limit(bytes, flags, edit at)
  var deadline: Moment? = none
  if flags & has_deadline != 0 {
    deadline = try Moment.checked_from_micros(leb128.from_zigzag(try leb128.read(bytes, edit at)))
  }

  from_default = follows_default(own, is_exempt)
  (try Meter.restore(used, if from_default { default } else { own }, deadline), from_default)
}

pub fn read_default(bytes: [u8], edit at: Int) -> Limits? {
  blocks = try read_flagged_limit(bytes, edit at)
  files = try read_flagged_limit(bytes, edit at)
  Limits { blocks, files }
}

fn read_flagged_limit(bytes: [u8], edit at: Int) -> Limit? {
  flags = try bytes.get(at)
  at += 1
  read_limit(bytes, flags, edit at)
}

fn read_limit(bytes: [u8], flags: u8, edit at: Int) -> Limit? {
  var limit = Limit {}
  if flags & has_soft != 0 { limit.soft = try read_count(bytes, edit at) }
  if flags & has_hard != 0 { limit.hard = try read_count(bytes, edit at) }
  limit
}

fn read_count(bytes: [u8], edit at: Int) -> Size? { Size.of(try leb128.read(bytes, edit at)) }

// Returns how far before the branch the child for an id starts, or none if there's no such child.
pub fn Branch.distance_to(self, id: u32) -> u64? {
  claim never panics

  bit = u16(1) << digit_at(id, @position)
  if @digits & bit == 0 { return none }

  earlier_children = (@digits & (bit - 1)).count_ones()
  prove earlier_children < @digits.count_ones() by bits
  @distances[earlier_children * @width..][..@width].load_le64_padded()
}
