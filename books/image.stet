// The books on disk. nodes.stet describes the defaults and the trees' nodes.
//
//   4 bytes   the magic, which says what Form the books have
//   16 bytes  the grace periods for blocks and for files, in microseconds
//   16 bytes  the offsets of the roots of the users' tree and the groups', or 0 if a tree is empty
//   8 bytes   the count of handovers, if the form has it
//   any size  the users' default and then the groups', if the form has defaults
//   any size  the users' nodes, and then the groups'
//   4 bytes   the CRC-32 of all that comes before
import crc
import ./account { Account, Defaults, Grace, Owner }
import ./digits { digit_count }
import ./meter { GracePeriod }
import ./nodes { Record }

const block_grace_at = 4
const file_grace_at = 12
const user_root_at = 20
const group_root_at = 28
const fixed_header_size = 36
const handover_count_size = 8
const checksum_size = 4
const no_root = 0

// A form that has defaults can have marks too.
table Form       | magic: Str | has_defaults: Bool | has_handover_count: Bool {
  plain          | "QTR1"     | false              | false
  with_defaults  | "QTR2"     | true               | false
  with_handovers | "QTR3"     | true               | true
}

// Books take the earliest form that can hold them. So each set of books has one form, and an older
// program refuses just those that it would misread.
fn Form.to_hold(
  defaults: Defaults,
  handover_count: u64,
  users: [Record],
  groups: [Record],
) -> Form {
  if handover_count != 0 {
    :with_handovers
  } else if defaults != Defaults {} or has_marks(users) or has_marks(groups) {
    :with_defaults
  } else {
    :plain
  }
}

fn has_marks(records: [Record]) -> Bool { records.any(record => record.value.is_exempt) }

fn Form.of_saved(bytes: [u8]) -> Form? {
  Form.all.first_where(form => bytes.starts_with(form.magic))
}

// With :malformed, the checksum is right but the contents are impossible.
pub type Damaged = not_a_ledger | bad_checksum | malformed

pub Damaged is Shown {
  fn text(self) -> Text {
    match self {
      :not_a_ledger => "this isn't a quota file"
      :bad_checksum => "the quota file is damaged or incomplete"
      :malformed => "the quota file's tree is malformed"
    }
  }
}

// Each list of records has to be in order of id.
pub fn write(
  grace: Grace,
  defaults: Defaults,
  handover_count: u64,
  users: [Record],
  groups: [Record],
) -> List<u8> {
  form = Form.to_hold(defaults, handover_count, users, groups)
  var out = List.filled(fixed_header_size, u8(0))
  out[..form.magic.size].copy_from(form.magic)
  out.store_le64(block_grace_at, u64(grace.blocks.micros()))
  out.store_le64(file_grace_at, u64(grace.files.micros()))
  if form.has_handover_count { out.put_le64(handover_count) }
  if form.has_defaults {
    nodes.write_default(defaults.users, edit out)
    nodes.write_default(defaults.groups, edit out)
  }

  write_tree(users, user_root_at, edit out)
  write_tree(groups, group_root_at, edit out)
  out.put_le32(crc.crc32(0, out))
  out
}

fn write_tree(records: [Record], root_at: Size, edit out: List<u8>) {
  root = if records.is_empty() { no_root } else { nodes.write_tree(records, edit out) }
  out.store_le64(root_at, u64(root))
}

// Saved books whose checksum has been verified. It borrows their bytes.
pub type Image {
  body: [u8],
  pub readonly grace: Grace,
  pub readonly defaults: Defaults,
  // The books' count of handovers. Importers read it by this name.
  pub readonly generation: u64,
  header_size: Size,
  user_root: Size,
  group_root: Size,
}

// This reads every byte, so open the books once for any number of lookups.
pub fn Image.open(bytes: [u8]) -> Image fails Damaged {
  claim never panics

  form = Form.of_saved(bytes) else fail :not_a_ledger
  if bytes.size < fixed_header_size + checksum_size { fail :bad_checksum }
  body = bytes[..bytes.size - checksum_size]
  if crc.crc32(0, body) != bytes.load_le32(body.size) { fail :bad_checksum }
  read_header(body, form) else fail :malformed
}

fn read_header(body: [u8], form: Form) -> Image? {
  var at: Int = fixed_header_size, defaults = Defaults {}, handover_count = u64(0)
  if form.has_handover_count {
    handover_count = try body.le64(at)
    at += handover_count_size
  }

  if form.has_defaults {
    defaults.users = try nodes.read_default(body, edit at)
    defaults.groups = try nodes.read_default(body, edit at)
  }

  Image {
    body,
    grace: Grace {
      blocks: try read_period(body, block_grace_at),
      files: try read_period(body, file_grace_at),
    },
    defaults,
    generation: handover_count,
    header_size: try Size.of(at),
    user_root: try Size.of(try body.le64(user_root_at)),
    group_root: try Size.of(try body.le64(group_root_at)),
  }
}

fn read_period(body: [u8], at: Size) -> GracePeriod? {
  GracePeriod.of(try Duration.checked_from_micros(try body.le_i64(at)))
}

// Finds one account without loading the rest, by reading at most nine nodes. Unlike `Ledger.load`,
// it doesn't check the tree as a whole, so load a file that may have been forged.
pub fn Image.account(self, owner: Owner) -> Account fails Damaged {
  claim never panics
  claim never allocates
  claim nodes.read_node.calls.size <= 9
  claim if succeeds {
    result.is_under(if owner is :user(_) { @defaults.users } else { @defaults.groups })
  }

  (root, id) = match owner {
    :user(user) => (@user_root, user)
    :group(group) => (@group_root, group)
  }

  default = @defaults.of(owner.kind())
  if root == no_root { return Account.blank(default) }
  var start: Size = root
  for _ in 0..=digit_count {
    var at: Int = start
    node = nodes.read_node(@body, default, edit at) else fail :malformed
    match node {
      :record(record) => return if record.id == id { record.value } else { Account.blank(default) }
      :branch(branch) => {
        distance = branch.distance_to(id) else return Account.blank(default)
        if distance > start - @header_size { fail :malformed }
        start -= Int(distance)
      }
    }
  }

  fail :malformed
}

// Visits the records in the order they were written, without following any links.
pub fn each_record(image: Image, visit: fn(Owner, Account)) fails Damaged {
  var at: Int = image.header_size
  while at < image.body.size {
    decreases image.body.size - at

    is_user = at <= image.user_root
    default = if is_user { image.defaults.users } else { image.defaults.groups }
    node = nodes.read_node(image.body, default, edit at) else fail :malformed
    if node is :record(record) {
      visit(if is_user { :user(record.id) } else { :group(record.id) }, record.value)
    }
  }
}
