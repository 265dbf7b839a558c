// Tries every id that was ever given out on several file systems. An id has to reach its own file
// until that's removed, and nothing else.
import quota { Owners }
import quota/filesystem { FileId, FileSystem, Problem }

const now = Moment.epoch()
const owners = Owners { user: 1, group: 100 }
const disk_count = 3

type Slot = Int where 0 <= it < disk_count

// With :replace, a new file system takes the first slot, and is restored from the second's books.
type Step = create(Slot) | remove(u8) | replace(Slot, Slot)
type Steps = List<Step> where it.size <= 30

// `home` is none once the file or its file system is gone.
data Issued { id: FileId, home: Slot? }

fn expect_no_file(edit fs: FileSystem, id: FileId) {
  saved = fs.ledger.save()
  var buffer = [u8(0); 1]
  expect fs.stat(id) is none
  expect fs.read(id, 0, edit buffer) fails Problem.no_such_file
  for bytes in ["", "x"] {
    expect fs.write(id, 0, bytes, now) fails Problem.no_such_file
  }

  expect fs.truncate(id, 0) fails Problem.no_such_file
  expect fs.change_owners(id, Owners { user: 2, group: 2 }, now) fails Problem.no_such_file
  expect fs.remove(id) fails Problem.no_such_file
  expect fs.ledger.save() == saved
}

test "an id reaches only the file that it was given for" (steps: Steps) {
  var disks = List.filled_by(disk_count, _ => FileSystem(0)), issued = List<Issued>()
  for step in steps {
    match step {
      :create(slot) => {
        id = disks[slot].create(owners, now)
        disks[slot].truncate(id, issued.size)  // Each file has a size of its own.
        issued.push(Issued { id, home: slot })
      }
      :remove(choice) => {
        if issued.is_empty() { continue }
        edit file = issued[choice % issued.size]
        if file.home.take() is some(slot) { disks[slot].remove(file.id) }
      }
      :replace(slot, source) => {
        var fresh = FileSystem(0)
        _ = fresh.restore(disks[source].ledger, now)
        disks[slot] = fresh
        for edit file in issued {
          if file.home == slot { file.home = none }
        }
      }
    }

    for slot in 0..disk_count {
      for size, file in issued {
        if file.home == slot {
          expect disks[slot].stat(file.id)?.size == size
        } else {
          expect_no_file(edit disks[slot], file.id)
        }
      }
    }
  }
}
