import ./tests/helpers {
  blocks, deadline, listed, on_blocks, out_of_grace, past_hard_limit, refusal_of, start, usage,
}

const ann = Owners { user: 1000, group: 100 }
const bo = Owners { user: 1001, group: 100 }

test "a charge goes to both the user and the group" {
  var ledger = Ledger()
  ledger.charge(ann, Usage { blocks: 5, files: 1 }, start)
  ledger.charge(bo, Usage { blocks: 2, files: 1 }, start)
  expect ledger.accounts().map(((owner, each)) => (owner, each.usage())) == [
    (:user(1000), Usage { blocks: 5, files: 1 }),
    (:user(1001), Usage { blocks: 2, files: 1 }),
    (:group(100), Usage { blocks: 7, files: 2 }),
  ]
}

test "a user and a group with the same number are different owners" {
  var ledger = Ledger()
  ledger.set_limits(:group(1000), on_blocks(Limit { hard: 0 }), start)
  expect ledger.charge(ann, blocks(1), start) succeeds
}

test "when the group refuses, the user isn't charged and their clock doesn't start" {
  var ledger = Ledger()
  ledger.set_limits(:user(1000), on_blocks(Limit { soft: 1 }), start)
  ledger.set_limits(:group(100), on_blocks(Limit { hard: 10 }), start)
  ledger.charge(bo, blocks(8), start)
  before = ledger.accounts()
  expect refusal_of(() => ledger.charge(ann, blocks(3), start))
    == past_hard_limit(:group(100), :blocks)
  expect ledger.accounts() == before
}

test "blocks and files have their own clocks" {
  var ledger = Ledger(Grace { blocks: 1h, files: 2h })
  ledger.set_limits(
    :user(1000),
    Limits { blocks: Limit { soft: 0 }, files: Limit { soft: 0 } },
    start,
  )
  ledger.charge(ann, Usage { blocks: 1, files: 1 }, start)
  expect refusal_of(() => ledger.check(ann, blocks(1), start + 1h))
    == out_of_grace(:user(1000), :blocks)
  expect ledger.check(ann, Usage { files: 1 }, start + 1h) succeeds
  expect refusal_of(() => ledger.check(ann, Usage { files: 1 }, start + 2h))
    == out_of_grace(:user(1000), :files)
}

test "a lower soft limit starts the clock, and new settings don't move a running one" {
  var ledger = Ledger(Grace { blocks: 1h })
  ledger.charge(ann, blocks(9), start)
  ledger.set_limits(:user(1000), on_blocks(Limit { soft: 5 }), start + 1h)
  ledger.set_grace(Grace { blocks: 9h })
  ledger.set_limits(:user(1000), on_blocks(Limit { soft: 8 }), start + 90m)
  expect deadline(ledger, 1000) == start + 2h
  ledger.set_limits(:user(1000), on_blocks(Limit { soft: 9 }), start + 3h)
  expect deadline(ledger, 1000) is none
}

test "an owner who's past every limit can still release, but only what they have" {
  var ledger = Ledger()
  ledger.charge(ann, blocks(9), start)
  ledger.set_limits(:user(1000), on_blocks(Limit { soft: 0, hard: 0 }), start)
  expect ledger.release(ann, blocks(4)) succeeds
  expect ledger.release(ann, blocks(6)) fails NotCharged { owner: :user(1000) }
  expect ledger.release(Owners { ..ann, group: 7 }, blocks(1)) fails NotCharged { owner: :group(7) }
  expect usage(ledger, :user(1000)) == blocks(5)
}

test "a record is kept only while it has usage or limits" {
  var ledger = Ledger()
  ledger.set_limits(:group(100), on_blocks(Limit { hard: 10 }), start)
  ledger.charge(ann, blocks(9), start)
  ledger.release(ann, blocks(9))
  expect listed(ledger) == [:group(100)]
  ledger.set_limits(:group(100), Limits {}, start)
  expect ledger.accounts().is_empty()
}

test "a failure says whose limit it was" {
  expect "{Refused { owner: :group(7), resource: :files, reason: :hard_limit }}"
    == "group 7 would pass the hard limit on files"
  expect "{NotCharged { owner: :user(7) }}" == "user 7 was never charged that much"
}

const cy = Owners { user: 1002, group: 200 }
const one_file = Usage { blocks: 6, files: 1 }

test "a transfer moves the whole charge, and stops the giver's clock" {
  var ledger = Ledger()
  ledger.set_limits(:user(1000), on_blocks(Limit { soft: 5 }), start)
  ledger.charge(ann, one_file, start)
  ledger.transfer(ann, cy, one_file, start)
  expect ledger.accounts().map(((owner, each)) => (owner, each.usage()))
    == [(:user(1000), Usage {}), (:user(1002), one_file), (:group(200), one_file)]

  expect deadline(ledger, 1000) is none
}

test "a transfer that any one limit refuses moves nothing" {
  owner = each(Owner.user(1002), :group(200))
  limits = each(on_blocks(Limit { hard: 5 }), Limits { files: Limit { hard: 0 } })
  var ledger = Ledger()
  ledger.charge(ann, one_file, start)
  ledger.set_limits(owner, limits, start)
  before = ledger.accounts()
  expect ledger.transfer(ann, cy, one_file, start) fails Refused { reason: :hard_limit, .. }
  expect ledger.accounts() == before
}

test "a file can change hands inside a group that's full" {
  var ledger = Ledger()
  ledger.charge(ann, one_file, start)
  ledger.set_limits(:group(100), on_blocks(Limit { hard: 1 }), start)
  expect ledger.transfer(ann, bo, one_file, start) succeeds
  expect usage(ledger, :group(100)) == one_file
}

test "an audit finds wrong, surplus and missing records, and a repair mends them" {
  var ledger = Ledger(Grace { blocks: 1h }), count = Tally()
  ledger.set_limits(:group(100), on_blocks(Limit { soft: 7, hard: 8 }), start)
  ledger.charge(ann, one_file, start)
  count.add(bo, one_file)
  count.add(bo, one_file)
  count.add(cy, Usage {})
  two_files = Usage { blocks: 12, files: 2 }
  wrong: List<Mismatch> = [
    Mismatch { owner: :user(1000), recorded: one_file, counted: Usage {} },
    Mismatch { owner: :group(100), recorded: one_file, counted: two_files },
    Mismatch { owner: :user(1001), recorded: Usage {}, counted: two_files },
  ]

  expect ledger.audit(count) == wrong
  expect ledger.repair(count, start + 1h) == wrong
  expect ledger.audit(count).is_empty()
  expect listed(ledger) == [:user(1001), :group(100)]
  expect ledger.account(:group(100)).limits() == on_blocks(Limit { soft: 7, hard: 8 })
  expect ledger.account(:group(100)).blocks.deadline == start + 2h
}

test "an audit notices a difference in blocks alone, or in files alone" {
  counted = each(Usage { ..one_file, blocks: 7 }, Usage { ..one_file, files: 2 })
  var ledger = Ledger(), count = Tally()
  ledger.charge(ann, one_file, start)
  count.add(ann, counted)
  expect ledger.repair(count, start) == [Owner.user(1000), :group(100)].map(owner => {
    Mismatch { owner, recorded: one_file, counted }
  })

  expect usage(ledger, :user(1000)) == counted
}

test "neither the books nor a count can overflow" {
  too_many = Refused { owner: :group(100), resource: :blocks, reason: :overflow }
  var ledger = Ledger(), count = Tally()
  ledger.charge(ann, blocks(meter.max_count), start)
  count.add(ann, blocks(meter.max_count))
  expect refusal_of(() => ledger.charge(bo, blocks(1), start)) == too_many
  expect count.add(bo, blocks(1)) fails Overflow {}
  expect ledger.audit(count).is_empty()

  ledger.charge(ann, Usage { files: meter.max_count }, start)
  count.add(ann, Usage { files: meter.max_count })
  expect refusal_of(() => ledger.charge(bo, Usage { files: 1 }, start))
    == Refused { ..too_many, resource: :files }
  expect count.add(bo, Usage { files: 1 }) fails Overflow {}
  expect ledger.audit(count).is_empty()
}
