// What README.md tells an administrator to do, and what it warns of.
import quota { Ledger, Limit, Limits }
import quota/filesystem { FileSystem }
import ./helpers { day, deadline, make_file, out_of_grace, refusal_of, user }

const soft_10 = Limits { blocks: Limit { soft: 10 } }

fn books_from_day_0() -> List<u8> {
  var fs = FileSystem(1000)
  fs.set_default(:users, soft_10, day(0))
  _ = make_file(edit fs, user(1), 12, day(0))
  fs.ledger.save()
}

test "a restart keeps a deadline if the files go back before the books" {
  var fs = FileSystem(1000)
  file = make_file(edit fs, user(1), 12, day(9))
  expect fs.restore(Ledger.load(books_from_day_0()), day(9)).is_empty()
  expect deadline(fs.ledger, 1) == day(7)
  expect refusal_of(() => fs.write(file, 12 * 1024, "x", day(9))) == out_of_grace(:user(1), :blocks)
}

test "a restart in the other order gives fresh grace" {
  var fs = FileSystem(1000)
  _ = fs.restore(Ledger.load(books_from_day_0()), day(9))
  _ = make_file(edit fs, user(1), 12, day(9))
  expect deadline(fs.ledger, 1) == day(16)
}

test "a deadline from a wrong clock stays, until the soft limit is raised and put back" {
  wrong = each(day(3650), day(-3650))
  var fs = FileSystem(1000)
  if each(true, false) {
    fs.set_default(:users, soft_10, day(0))
  } else {
    fs.set_limits(:user(1), soft_10, day(0))
  }

  _ = make_file(edit fs, user(1), 12, wrong)
  account = fs.ledger.account(:user(1))
  fs.set_limits(:user(1), account.own_limits(), day(1))
  expect deadline(fs.ledger, 1) == wrong + 7 * 24h

  var raised = account.own_limits()
  raised.blocks.soft = account.blocks.used
  fs.set_limits(:user(1), raised, day(1))
  fs.set_limits(:user(1), account.own_limits(), day(1))
  expect deadline(fs.ledger, 1) == day(8)
  expect fs.ledger.account(:user(1)).own_limits() == account.own_limits()
  expect fs.ledger.account(:user(1)).limits() == soft_10
}
