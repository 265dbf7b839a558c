// Saved books that are damaged or forged.
import quota { Image, Ledger }
import quota/filesystem { FileSystem }
import ./helpers { failure_of }
import ./saved_books {
  books_with_user_3_exempt, expect_same_in_place, sample, sample_after_handover,
  sample_with_defaults, sealed, with_user_tree,
}

test "a file that's cut short, or has any one bit flipped, is refused" {
  saved = each(sample(), sample_with_defaults(), sample_after_handover()).save()
  expect Ledger.load(saved) succeeds
  for size in 0..4 { expect Ledger.load(saved[..size]) fails :not_a_ledger }
  for size in 4..saved.size { expect Ledger.load(saved[..size]) fails :bad_checksum }
  for bit in 32..8 * saved.size {
    var damaged = copy saved
    damaged[bit / 8] ^= u8(1) << (bit % 8)
    expect Ledger.load(damaged) fails :bad_checksum
  }
}

test "a failure tells a file that isn't books from books that are incomplete" {
  saved = FileSystem(1000).ledger.save()
  expect failure_of(() => Ledger.load([])) == "this isn't a quota file"
  expect failure_of(() => Ledger.load(saved[..saved.size - 1]))
    == "the quota file is damaged or incomplete"
}

test "a count of handovers that's 0 or is cut short is refused" {
  expect Ledger.load(books_with_user_3_exempt(0)) fails :malformed
  expect Image.open(sealed(books_with_user_3_exempt(1)[..each(36..48)])) fails :malformed
}

test "defaults that are cut short are refused" {
  defaults = [u8(0b01), 5, 0, 0, 0b10, 5]
  expect Image.open(with_user_tree(defaults[..each(0..defaults.size)], 0, "QTR2")) fails :malformed
}

test "a right checksum doesn't excuse a tree that's wrong" {
  // These are users 1 and 2 with one file each, and their branch.
  (at, byte) = each(
    (0, u8(0)),    // This changes nothing.
    (1, 2),        // A record is repeated.
    (1, 3),        // A record is under the wrong digit.
    (6, 0),        // A record is blank.
    (0, 0x40),     // A mark is in the form that has none.
    (14, 0x81),    // The branch is on the wrong position.
    (15, 0b1110),  // The branch is cut short.
    (17, 0),       // The branch is its own child.
  )

  var nodes: List<u8> = [0, 1, 0, 0, 0, 0, 1, 0, 2, 0, 0, 0, 0, 1, 0x80, 0b110, 0, 14, 7]
  is_sound = nodes[at] == byte
  nodes[at] = byte
  bytes = with_user_tree(nodes, 14)
  if is_sound {
    expect Ledger.load(bytes) succeeds
  } else {
    expect Ledger.load(bytes) fails :malformed
  }
}

test "an owner who's over a soft limit with no deadline is refused" {
  expect Ledger.load(with_user_tree([0b001, 1, 0, 0, 0, 5, 5, 0], 0)) succeeds
  expect Ledger.load(with_user_tree([0b001, 1, 0, 0, 0, 6, 5, 0], 0)) fails :malformed
}

test "a saved deadline has to go with the default" {
  soft_5 = [u8(0b01), 5, 0, 0, 0]
  (record, is_sound) = each<(List<u8>, Bool)>(
    ([0, 1, 0, 0, 0, 5, 0], true),
    ([0, 1, 0, 0, 0, 6, 0], false),  // They're over it, with no deadline.
    ([0b100, 1, 0, 0, 0, 6, 0, 0], true),
    ([0b100, 1, 0, 0, 0, 5, 0, 0], false),  // They're within it, with a deadline.
    ([0x40, 1, 0, 0, 0, 6, 0], true),
    ([0x44, 1, 0, 0, 0, 6, 0, 0], false),  // They're exempt, with a deadline.
  )

  bytes = with_user_tree(concat([soft_5, record]), u64(soft_5.size), "QTR2")
  if is_sound {
    expect Ledger.load(bytes) succeeds
  } else {
    expect Ledger.load(bytes) fails :malformed
    expect Image.open(bytes).account(:user(1)) fails :malformed
  }
}

test "whatever byte is forged, a file that loads is also read the same way in place" (byte: u8) {
  saved = each(sample(), sample_with_defaults(), sample_after_handover()).save()
  for at in 0..saved.size - 4 {
    var body = copy saved[..saved.size - 4]
    body[at] = byte
    loaded = Ledger.load(sealed(body)) catch _ { continue }
    expect loaded.save() == sealed(body)
    expect_same_in_place(loaded)
  }
}
