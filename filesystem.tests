import ./quota { Limit }
import ./tests/helpers {
  contents, deadline, failure_of, kib, listed, on_blocks, past_hard_limit, refusal_of, start, usage,
  user,
}

const ann = Owners { user: 1000, group: 100 }

test "a pointer block is charged, and counts toward the limit" {
  var fs = FileSystem(100)
  fs.set_limits(:group(100), on_blocks(Limit { hard: 13 }), start)
  file = fs.create(ann, start)
  expect refusal_of(() => fs.write(file, 0, kib(13), start))
    == past_hard_limit(:group(100), :blocks)
  expect fs.free_blocks() == 100 and fs.stat(file)?.size == 0

  fs.set_limits(:group(100), on_blocks(Limit { hard: 14 }), start)
  fs.write(file, 0, kib(13), start)
  expect usage(fs.ledger, :user(1000)) == Usage { blocks: 14, files: 1 }
  fs.truncate(file, 12 * 1024)
  expect usage(fs.ledger, :user(1000)) == Usage { blocks: 12, files: 1 }
}

test "once grace has run out, a file can be overwritten, shrunk and removed, but not grown" {
  var fs = FileSystem(100, grace: Grace { blocks: 1h })
  fs.set_limits(:user(1000), on_blocks(Limit { soft: 2 }), start)
  file = fs.create(ann, start)
  fs.write(file, 0, kib(5), start)
  expect fs.write(file, 0, kib(6), start + 1h) fails Refused { reason: :grace_expired, .. }
  expect fs.write(file, 0, kib(5), start + 1h) succeeds
  expect fs.truncate(file, 3000) succeeds
  expect fs.remove(file) succeeds
  expect usage(fs.ledger, :user(1000)) == Usage {} and fs.free_blocks() == 100
}

test "a limit on files stops new ones" {
  var fs = FileSystem(0)
  fs.set_limits(:user(1000), Limits { files: Limit { hard: 1 } }, start)
  _ = fs.create(ann, start)
  expect fs.create(ann, start) fails Refused { resource: :files, .. }
}

test "a write that the disk can't hold isn't charged" {
  var fs = FileSystem(13)
  file = fs.create(ann, start)
  expect fs.write(file, 0, kib(13), start) fails Problem.disk_full
  expect usage(fs.ledger, :user(1000)) == Usage { files: 1 }
}

test "a write reports the file's size before the disk, and then the user before the group" {
  var fs = FileSystem(1000)
  for owner in [Owner.user(1), :group(100)] {
    fs.set_limits(owner, on_blocks(Limit { hard: 5 }), start)
  }

  file = fs.create(user(1), start)
  last_byte = 17_247_252_479
  expect fs.max_file_size() == last_byte + 1
  expect failure_of(() => fs.write(file, last_byte, kib(2000), start))
    == "the file would be too large"
  expect failure_of(() => fs.write(file, 0, kib(2000), start)) == "the disk is full"
  expect failure_of(() => fs.write(file, 0, kib(6), start))
    == "user 1 would pass the hard limit on blocks"
  expect fs.stat(file)?.size == 0 and fs.stat(file)?.blocks == 0
}

test "zeros take blocks up to a hard limit below the soft one, and no bytes extend nothing" {
  var fs = FileSystem(1000)
  fs.set_limits(:user(1), on_blocks(Limit { soft: 30, hard: 20 }), start)
  file = fs.create(user(1), start)
  fs.write(file, 0, List.filled(19 * 1024, u8(0)), start)
  expect usage(fs.ledger, :user(1)).blocks == 20 and deadline(fs.ledger, 1) is none
  expect refusal_of(() => fs.write(file, 19 * 1024, "x", start))
    == past_hard_limit(:user(1), :blocks)

  fs.write(file, 50_000, "", start)
  expect fs.stat(file)?.size == 19_456
}

test "holes and bytes that were cut off read as zeros" {
  var fs = FileSystem(100, 16)
  file = fs.create(ann, start)
  fs.write(file, 30, "secret", start)
  fs.truncate(file, 33)
  fs.truncate(file, 50)
  expect contents(fs, file) == concat([[u8(0); 30], "sec", [u8(0); 17]])
  expect fs.stat(file)?.blocks == 2
}

test "a cut in a file with many pointer blocks keeps the earlier bytes, and frees all the rest" {
  // With 16 slots, the trees start at the indexes 12, 28 and 284, and a file ends at 4,380.
  (kept, pointer_blocks) =
    each((0, 0), (13, 1), (28, 1), (29, 3), (284, 18), (285, 21), (4379, 291))
  bytes = List.filled_by(4380 * 64, at => u8(1 + at % 251))
  var fs = FileSystem(4380 + 291, 64)
  file = fs.create(ann, start)
  fs.write(file, 0, bytes, start)
  size = max(kept * 64 - 5, 0)
  fs.truncate(file, size)
  expect usage(fs.ledger, :user(1000)) == Usage { blocks: kept + pointer_blocks, files: 1 }
  expect fs.free_blocks() == 4380 + 291 - kept - pointer_blocks

  fs.truncate(file, bytes.size)
  var buffer = List.filled(bytes.size, u8('?'))
  expect fs.read(file, 0, edit buffer) == bytes.size
  expect buffer[..size] == bytes[..size] and buffer[size..].all(byte => byte == 0)
}

test "a read of any range gives just those bytes" (offset: u8, size: u8) {
  bytes = List.filled_by(200, at => u8(at + 1))
  var fs = FileSystem(100, 16), buffer = List.filled(size, u8(0xff))
  file = fs.create(ann, start)
  fs.write(file, 0, bytes, start)
  expected = bytes[min(offset, 200)..].first_items(size)
  expect fs.read(file, offset, edit buffer) == expected.size
  expect buffer == concat([expected, List.filled(size - expected.size, u8(0xff))])
}

test "the last byte of the largest file takes four blocks" {
  var fs = FileSystem(4, each<BlockSize>(16, 1024, 32768))
  file = fs.create(ann, start)
  last = fs.max_file_size() - 1
  expect fs.write(file, last, "ab", start) fails Problem.file_too_large
  expect fs.write(file, 1 << 56, "ab", start) fails Problem.file_too_large
  expect fs.truncate(file, last + 2) fails Problem.file_too_large
  fs.write(file, last, "a", start)
  expect usage(fs.ledger, :group(100)) == Usage { blocks: 4, files: 1 }

  var buffer = [u8('?'); 3]
  expect fs.read(file, last - 1, edit buffer) == 2 and buffer == [0, 'a', '?']
  fs.truncate(file, last)
  fs.remove(file)
  expect fs.free_blocks() == 4
}

test "a removed file's id doesn't reach the file that replaces it" {
  var fs = FileSystem(100)
  removed = fs.create(ann, start)
  fs.remove(removed)
  _ = fs.create(ann, start)
  expect fs.stat(removed) is none
  expect fs.write(removed, 0, "a", start) fails Problem.no_such_file
  expect contents(fs, removed) fails Problem.no_such_file
  expect fs.truncate(removed, 0) fails Problem.no_such_file
  expect fs.remove(removed) fails Problem.no_such_file
}

test "an id from another file system doesn't reach this one's file" {
  owners = Owners { user: 1, group: 100 }
  var first = FileSystem(1000), second = FileSystem(1000)
  foreign = first.create(owners, start)
  own = second.create(owners, start)
  first.write(foreign, 0, "mine", start)
  second.write(own, 0, "mine", start)
  saved = (first.ledger.save(), second.ledger.save())

  expect second.stat(foreign) is none
  expect contents(second, foreign) fails Problem.no_such_file
  expect second.write(foreign, 0, "ours", start) fails Problem.no_such_file
  expect second.truncate(foreign, 0) fails Problem.no_such_file
  expect second.change_owners(foreign, ann, start) fails Problem.no_such_file
  expect second.remove(foreign) fails Problem.no_such_file

  expect contents(first, foreign) == "mine".bytes and contents(second, own) == "mine".bytes
  expect (first.ledger.save(), second.ledger.save()) == saved
}

test "a file's pointer blocks go with it to its new owners, or it stays where it is" {
  bo = Owners { user: 1001, group: 200 }
  var fs = FileSystem(100)
  file = fs.create(ann, start)
  fs.write(file, 0, kib(13), start)
  fs.set_limits(:group(200), on_blocks(Limit { hard: 13 }), start)
  expect fs.change_owners(file, bo, start) fails Refused { owner: :group(200), .. }
  expect fs.stat(file)?.owners == ann and fs.audit().is_empty()

  fs.set_limits(:group(200), Limits {}, start)
  fs.change_owners(file, bo, start)
  expect listed(fs.ledger) == [:user(1001), :group(200)]
  expect usage(fs.ledger, :user(1001)) == Usage { blocks: 14, files: 1 } and fs.audit().is_empty()

  fs.remove(file)
  expect fs.change_owners(file, ann, start) fails Problem.no_such_file
}

test "an audit sees a block that was never charged" {
  var fs = FileSystem(100)
  id = fs.create(ann, start)
  fs.files[id].map.write(edit fs.device, 12 * 1024, "x")
  expect fs.audit() == [Owner.user(1000), :group(100)].map(owner => {
    Mismatch { owner, recorded: Usage { files: 1 }, counted: Usage { blocks: 2, files: 1 } }
  })
}
