// What a wrong clock does, and the steps that README.md gives for mending a deadline that it set.
import quota { Limit, Limits }
import quota/filesystem { FileSystem }
import ./helpers { day, deadline, make_file, out_of_grace, refusal_of, usage, user }

const soft_10 = Limits { blocks: Limit { soft: 10 } }

test "a deadline from a wrong clock stays, until the soft limit is raised and put back" {
  wrong = each(day(3650), day(-3650))
  var fs = FileSystem(1000)
  if each(true, false) {
    fs.set_default(:users, soft_10, day(0))
  } else {
    fs.set_limits(:user(1), soft_10, day(0))
  }

  _ = make_file(edit fs, user(1), 12, wrong)
  account = fs.ledger.account(:user(1))
  fs.set_limits(:user(1), account.own_limits(), day(1))
  expect deadline(fs.ledger, 1) == wrong + 7 * 24h

  var raised = account.own_limits()
  raised.blocks.soft = account.blocks.used
  fs.set_limits(:user(1), raised, day(1))
  fs.set_limits(:user(1), account.own_limits(), day(1))
  expect deadline(fs.ledger, 1) == day(8)
  expect fs.ledger.account(:user(1)).own_limits() == account.own_limits()
  expect fs.ledger.account(:user(1)).limits() == soft_10
}

test "a clock that's set back reopens grace that had run out" {
  var fs = FileSystem(1000)
  fs.set_limits(:user(1), soft_10, day(0))
  file = make_file(edit fs, user(1), 11, day(0))
  expect refusal_of(() => fs.write(file, 11 * 1024, "x", day(7))) == out_of_grace(:user(1), :blocks)

  fs.write(file, 11 * 1024, "x", day(6))
  expect usage(fs.ledger, :user(1)).blocks == 12 and deadline(fs.ledger, 1) == day(7)
}
