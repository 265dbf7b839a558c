// The lemmas that the proofs of the file calls use.

part of filesystem

// After a change to one file's map, the other files have the blocks that they had.
proof fn others_stay(
  files: Map<FileId, File>,
  device: Disk,
  before: Map<FileId, File>,
  earlier: Disk,
  id: FileId,
  map: BlockMap,
) {
  require are_apart(before, earlier) and every _, file in before { file.is_counted_on(earlier) }
  require before.has(id) and map.on(device).follows(before[id].map.on(earlier))
  require every other, file in files {
    if other == id { file.map == map } else { before.get(other) == file }
  }

  claim are_apart(files, device)
  claim every other, file in files { other == id or file.is_counted_on(device) }

  prove every other, file in files {
    other == id
      or (file.is_counted_on(device)
        and map.on(device).is_apart_from(file.map.on(device))
        and every spot: Spot {
          file.map.on(device).at(spot) == file.map.on(earlier).at(spot)
        })
  } by {
    if other != id { file.map.on(device).counts_as(file.map.on(earlier)) }
  }

  prove every a, first in files {
    every b, second in files {
      a == b or first.map.on(device).is_apart_from(second.map.on(device))
    }
  } by {
    if a != id and b != id and a != b {
      prove first.map.on(earlier).is_apart_from(second.map.on(earlier))
    }
  }
}

// A file's owners are charged for at least that file.
proof fn FileSystem.owners_are_charged(self, id: FileId) {
  claim if @files.get(id) is some(file) {
    @ledger.account(:user(file.owners.user)).covers(file.charge())
      and @ledger.account(:group(file.owners.group)).covers(file.charge())
  }
}
