// Ann passes her soft limit, runs out of grace, and gets out of trouble by giving a file away.
import quota { Ledger, Limit, Limits, Owners }
import quota/filesystem { FileId, FileSystem }

const ann = Owners { user: 1000, group: 100 }
const bo = Owners { user: 1001, group: 100 }

fn day(number: Int) -> Moment { Moment.epoch() + number * 24h }

fn append(edit fs: FileSystem, id: FileId, kib: Size, today: Int) {
  file = fs.stat(id) else panic("the demo removes no files")
  fs.write(id, file.size, List.filled(kib * 1024, u8('x')), day(today)) catch failure {
    return Console.print("day {today}: {kib} KiB refused: {failure}")
  }

  Console.print("day {today}: {kib} KiB written")
}

fn print_books(ledger: Ledger) {
  for (owner, account) in ledger.accounts() {
    usage = account.usage()
    var line = "  {owner}: {usage.blocks.with_noun("block", "blocks")}, {usage.files.with_noun("file", "files")}"
    if account.blocks.deadline is some(deadline) {
      line.add(", grace ends on day {(deadline - day(0)) / 24h}")
    }

    Console.print(line)
  }
}

fn main() {
  var fs = FileSystem(block_count: 1000)
  fs.set_limits(:user(ann.user), Limits { blocks: Limit { soft: 20, hard: 50 } }, day(0))
  thesis = fs.create(ann, day(0))
  video = fs.create(ann, day(0))

  append(edit fs, thesis, 4, today: 1)
  append(edit fs, video, 30, today: 1)  // This takes 31 blocks, since one is for pointers.
  append(edit fs, video, 30, today: 2)
  print_books(fs.ledger)

  append(edit fs, thesis, 1, today: 7)
  append(edit fs, thesis, 1, today: 8)
  fs.change_owners(video, bo, day(8))
  Console.print("day 8: the video goes to user {bo.user}")
  append(edit fs, thesis, 1, today: 8)

  saved = fs.ledger.save()
  Console.print("the books take {saved.size} bytes, and a recount finds {fs.audit().size} errors")
  print_books(Ledger.load(saved))
}
