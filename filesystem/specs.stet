// The definitions that the file system's claims use.

part of filesystem

// A write needs room, on the disk and in both quotas, for just the blocks that it lacks.
spec fn FileSystem.allows_write(self, id: FileId, offset: Size, size: Size, now: Moment) -> Bool {
  file = @files.get(id) else return false
  if size == 0 { return true }
  if offset + size > @max_file_size() { return false }
  needed = file.map.on(@device)
    .lacks(offset / @device.block_size, (offset + size).ceil_div(@device.block_size))
  0 <= needed <= @device.free_count and @ledger.allows(file.owners, Usage { blocks: needed }, now)
}

// Each new owner needs room for the whole file.
spec fn FileSystem.allows_change(self, id: FileId, to: Owners, now: Moment) -> Bool {
  file = @files.get(id) else return false
  amount = Usage { blocks: file.blocks, files: 1 }
  (to.user == file.owners.user
      or @ledger.account(:user(to.user)).allows(amount, @ledger.grace, now))
    and (to.group == file.owners.group
      or @ledger.account(:group(to.group)).allows(amount, @ledger.grace, now))
}

spec fn FileSystem.changes_only(self, id: FileId, before: FileSystem) -> Bool {
  every other: FileId {
    other == id or identical(@files.get(other), before.files.get(other))
  }
}

spec fn File.blocks_for(self, owner: Owner) -> Int {
  if @owners.has(owner) { @blocks } else { 0 }
}

spec fn File.files_for(self, owner: Owner) -> Int {
  if @owners.has(owner) { 1 } else { 0 }
}

spec fn blocks_of(files: Map<FileId, File>, owner: Owner) -> Int {
  files.entry_list().sum(entry => entry.value.blocks_for(owner))
}

spec fn files_of(files: Map<FileId, File>, owner: Owner) -> Int {
  files.entry_list().sum(entry => entry.value.files_for(owner))
}

spec fn File.is_counted_on(self, device: Disk) -> Bool {
  @map.on(device).is_sound() and @blocks == @map.on(device).held()
}

spec fn are_apart(files: Map<FileId, File>, device: Disk) -> Bool {
  opaque

  every a, first in files {
    every b, second in files {
      a == b or first.map.on(device).is_apart_from(second.map.on(device))
    }
  }
}
