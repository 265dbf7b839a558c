// Finding an account on disk, without loading the books.
import quota { Account, Image, Ledger, Limit, Limits, Owners, Usage }
import random
import ./helpers { day, on_blocks, start }
import ./saved_books { expect_same_in_place, with_user_tree }

test "accounts are found in place in a tree of full depth, with links of three bytes" {
  var ledger = Ledger(), rng = random.new(1)
  deepest = List.filled_by(8, position => u32(1) << (4 * position)) + [u32(0)]
  for id in deepest + List.filled_by(8000, _ => u32(rng.below(1 << 32))) {
    ledger.charge(Owners { user: id, group: 0 }, Usage { blocks: id, files: 1 }, start)
  }

  expect ledger.save().size > 80_000
  expect_same_in_place(ledger)
}

test "a lookup on disk uses the saved default and marks" {
  soft_10 = on_blocks(Limit { soft: 10 })
  var ledger = Ledger()
  ledger.set_default(:users, soft_10, day(0))
  ledger.set_exempt(:user(0), true, day(0))
  saved = ledger.save()
  stranger = Image.open(saved).account(:user(9))
  expect stranger.limits() == soft_10 and stranger.blocks_from_default and not stranger.is_exempt
  root = Image.open(saved).account(:user(0))
  expect root.limits() == Limits {} and root.is_exempt
}

test "a lookup doesn't follow a link around in a circle, or out of the tree" {
  distance = each(u8(0), 8, 255)
  bytes = with_user_tree([0, 1, 0, 0, 0, 0, 1, 0x80, 0b110, 0, 7, distance], 7)
  image = Image.open(bytes)
  expect image.account(:user(1)).files.used == 1 and image.account(:user(3)) == Account {}
  expect image.account(:user(2)) fails :malformed
}

test "a lookup refuses a node that's cut short" {
  bytes = with_user_tree([0, 1, 0, 0], 0)
  expect Image.open(bytes).account(:user(1)) fails :malformed
}
