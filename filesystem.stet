// A small simulated file system that charges every block and file to a user and a group.
//
// Files have ids and no names, and may have holes. A call that fails changes nothing. This file has
// the calls on one file and those that set policy, and its parts have the rest.

pub module

part filesystem/handover, filesystem/recount, filesystem/specs, filesystem/lemmas

import clock { random_id }
import ./filesystem/handover_log { HandoverLog }
import ./quota {
  Account, Defaults, Grace, Ledger, Limits, Mismatch, NotCharged, Owner, OwnerKind, Owners, Refused,
  Tally, Usage,
}
import ./storage/block_map { BlockMap, Spot }
import ./storage/disk { Disk }

pub type BlockSize = disk.BlockSize

// A removed file's id never refers to another file. Each file system counts its ids from a random
// number, so one from a separately made file system finds no file, except by a remote chance.
pub type FileId = distinct Int

// This leaves the upper half of the positive Ints for counting on from the first id.
const first_id_choices = 1 << 62

pub type File {
  pub readonly owners: Owners,
  pub readonly size: Size,
  // The blocks that the file holds, of data and of pointers.
  pub readonly blocks: Size,
  map: BlockMap,
}

pub type Problem = no_such_file | disk_full | file_too_large

Problem is Shown {
  fn text(self) -> Text {
    match self {
      :no_such_file => "there's no such file"
      :disk_full => "the disk is full"
      :file_too_large => "the file would be too large"
    }
  }
}

pub type FileSystem {
  device: Disk,
  files: Map<FileId, File>,
  next_id: Int,
  pub readonly ledger: Ledger,
  handovers: HandoverLog,
  block_count: ProofOnly<u32>,
}
  // Each owner is charged for exactly their files, and for the blocks that are recorded for those.
  claim every owner: Owner {
    @ledger.account(owner).blocks.used == blocks_of(@files, owner)
      and @ledger.account(owner).files.used == files_of(@files, owner)
  }
  // What's recorded for a file is what its pointers lead to, pointer blocks included.
  claim every _, file in @files { file.is_counted_on(@device) }
  // No block is in two files, and none is lost.
  claim are_apart(@files, @device)
  claim @device.free_count + @files.values().sum(file => file.blocks) == @block_count
  claim every id, _ in @files { Int(id) < @next_id }
  claim every pub method { @next_id >= old @next_id }
  // Its books reflect all of its handovers, and it never forgets any books or any handover.
  claim @handovers.is_up_to_date(@ledger)
  claim every pub method { @handovers.highest_count >= old @handovers.highest_count }
  claim every pub method except [hand_over] {
    identical(@handovers.leavers, old @handovers.leavers)
  }

// Makes an empty file system. This is the only call that draws a random number.
pub fn FileSystem.new(
  block_count: u32,
  block_size: BlockSize = 1024,
  grace: Grace = Grace {},
) -> FileSystem uses Random {
  claim result.ledger.grace == grace and result.free_blocks() == block_count
  claim result.ledger.defaults == Defaults {}
  claim every owner: Owner { result.ledger.account(owner).is_blank() }
  claim result.handovers.leavers.is_empty() and result.handovers.highest_count == 0

  FileSystem {
    device: Disk(block_count, block_size),
    files: Map(),
    next_id: 1 + random_id(first_id_choices),
    ledger: Ledger(grace),
    handovers: HandoverLog(),
    block_count: proof_only(block_count),
  }
}

pub fn FileSystem.free_blocks(self) -> Size { @device.free_count }

// The most bytes that a file can have.
pub fn FileSystem.max_file_size(self) -> Size { block_map.max_blocks(@device) * @device.block_size }

// Returns a file's owners, its size and the number of its blocks.
pub fn FileSystem.stat(self, id: FileId) -> File? { try @files.get(id) }

pub fn FileSystem.set_limits(edit self, owner: Owner, limits: Limits, now: Moment) {
  claim @ledger.account(owner).own_limits() == limits
  claim @ledger.has_only_new_limits(old @ledger, owner, now)

  @ledger.set_limits(owner, limits, now)
}

pub fn FileSystem.set_exempt(edit self, owner: Owner, is_exempt: Bool, now: Moment) {
  claim @ledger.account(owner).is_exempt == is_exempt
  claim @ledger.has_only_new_mark(old @ledger, owner, now)

  @ledger.set_exempt(owner, is_exempt, now)
}

pub fn FileSystem.set_default(edit self, kind: OwnerKind, limits: Limits, now: Moment) {
  claim @ledger.defaults.users == if kind is :users { limits } else { old @ledger.defaults.users }
  claim @ledger.defaults.groups
    == if kind is :groups { limits } else { old @ledger.defaults.groups }
  claim @ledger.has_only_new_default(old @ledger, kind, now)

  @ledger.set_default(kind, limits, now)
}

pub fn FileSystem.set_grace(edit self, grace: Grace) {
  claim @ledger.grace == grace and @ledger.defaults == old @ledger.defaults
  claim every owner: Owner { @ledger.account(owner) == (old @ledger).account(owner) }

  @ledger.set_grace(grace)
}

// Makes an empty file.
pub fn FileSystem.create(edit self, owners: Owners, now: Moment) -> FileId fails Refused {
  claim succeeds == (old @ledger).allows(owners, Usage { files: 1 }, now)
  claim if fails { identical(self, old self) }
  claim if succeeds {
    Int(result) >= old @next_id
      and @files.get(result) is some(made)
      and made.owners == owners
      and made.blocks == 0
      and @changes_only(result, old self)
  }

  claim @ledger.is_fair_after(old @ledger, now) and @ledger.keeps_policy(old @ledger, now)

  @ledger.charge(owners, Usage { files: 1 }, now)
  id = FileId(@next_id)
  @next_id += 1
  map = BlockMap()
  proof map.on(@device).has_nothing()
  @files[id] = File { owners, size: 0, blocks: 0, map }
  id
}

// Writes all of `bytes` at an offset, or none of them. Only blocks that the file doesn't have yet
// are charged, so no limit stops an overwrite.
pub fn FileSystem.write(edit self, id: FileId, offset: Size, bytes: [u8], now: Moment)
    fails Refused | Problem {
  claim succeeds == (old self).allows_write(id, offset, bytes.size, now)
  claim if fails { identical(self, old self) }
  claim @changes_only(id, old self) and @stat(id)?.owners == (old self).stat(id)?.owners
  claim @ledger.is_fair_after(old @ledger, now) and @ledger.keeps_policy(old @ledger, now)
  claim before Disk.allocate(_) { Ledger.charge returned _ }

  max_size = @max_file_size()
  edit file = @files.get(id) else fail Problem.no_such_file
  if bytes.is_empty() { return }
  end = offset + bytes.size
  if end > max_size { fail Problem.file_too_large }

  block_size = @device.block_size
  needed = file.map.missing(@device, offset / block_size, end.ceil_div(block_size))
  if needed > @device.free_count { fail Problem.disk_full }
  @ledger.charge(file.owners, Usage { blocks: needed }, now)

  file.blocks += needed
  file.size = max(file.size, end)
  file.map.write(edit @device, offset, bytes)
  proof others_stay(@files, @device, old @files, old @device, id, @files[id].map)
}

// Fills the buffer from an offset, and returns how many bytes there were before the end of the
// file. A hole reads as zeros.
pub fn FileSystem.read(self, id: FileId, offset: Size, edit buffer: [u8]) -> Size fails Problem {
  file = @files.get(id) else fail Problem.no_such_file
  if offset >= file.size { return 0 }

  size = min(buffer.size, file.size - offset)
  file.map.read(@device, offset, edit buffer[..size])
  size
}

// Sets a file's size. Shrinking gives its blocks back, and growing adds a hole, which costs
// nothing.
pub fn FileSystem.truncate(edit self, id: FileId, size: Size) fails Problem {
  // No limit stands in the way.
  claim succeeds == ((old @files).has(id) and size <= (old self).max_file_size())
  claim if fails { identical(self, old self) }
  claim @changes_only(id, old self) and @stat(id)?.owners == (old self).stat(id)?.owners
  claim @ledger.has_only_shrunk(old @ledger)
  claim books_are_wrong never called

  proof @owners_are_charged(id)
  max_size = @max_file_size()
  edit file = @files.get(id) else fail Problem.no_such_file
  if size > max_size { fail Problem.file_too_large }

  if size < file.size {
    freed = file.map.cut(edit @device, size.ceil_div(@device.block_size))
    file.blocks -= freed
    release(edit @ledger, file.owners, Usage { blocks: freed })

    // Otherwise the rest of the last block would show again if the file grew.
    file.map.clear_rest_of_block(edit @device, size)
  }

  file.size = size
  proof others_stay(@files, @device, old @files, old @device, id, @files[id].map)
}

pub fn FileSystem.remove(edit self, id: FileId) fails Problem {
  // No limit stands in the way.
  claim succeeds == (old @files).has(id)
  claim if fails { identical(self, old self) }
  claim @changes_only(id, old self) and not @files.has(id)
  claim @ledger.has_only_shrunk(old @ledger)
  claim books_are_wrong never called

  proof @owners_are_charged(id)
  var file = @files.swap_remove(id) else fail Problem.no_such_file
  _ = file.map.cut(edit @device, 0)
  proof others_stay(@files, @device, old @files, old @device, id, file.map)
  proof file.map.on(@device).has_nothing()
  release(edit @ledger, file.owners, file.charge())
}

// Gives a file to another user, another group or both, along with its whole charge.
pub fn FileSystem.change_owners(edit self, id: FileId, owners: Owners, now: Moment)
    fails Refused | Problem {
  claim succeeds == (old self).allows_change(id, owners, now)
  claim if fails { identical(self, old self) }
  claim if succeeds { @files.get(id) is some(given) and given.owners == owners }
  claim @changes_only(id, old self) and @stat(id)?.blocks == (old self).stat(id)?.blocks
  claim @ledger.is_fair_after(old @ledger, now) and @ledger.keeps_policy(old @ledger, now)
  claim books_are_wrong never called

  spec files = old @files
  claim if succeeds { Ledger.transfer returned _ }
  claim Ledger.transfer.calls.size <= 1
  claim before Ledger.transfer(_, from, to, amount, _) {
    files.get(id) is some(held)
      and from == held.owners
      and to == owners
      and amount.blocks == held.blocks
      and amount.files == 1
  }

  proof @owners_are_charged(id)
  edit file = @files.get(id) else fail Problem.no_such_file
  @ledger.transfer(file.owners, owners, file.charge(), now) catch NotCharged(_) {
    books_are_wrong()
  }

  file.owners = owners
}

fn File.charge(self) -> Usage { Usage { blocks: @blocks, files: 1 } }

fn release(edit ledger: Ledger, owners: Owners, amount: Usage) {
  claim every owner: Owner {
    (old ledger).account(owner)
      .usage()
      .is_sum_of(ledger.account(owner).usage(), if owners.has(owner) { amount } else { Usage {} })
  }

  claim ledger.has_only_shrunk(old ledger)

  ledger.release(owners, amount) catch _ { books_are_wrong() }
}

fn books_are_wrong() -> never { panic("a file's owners weren't charged for it") }
