// A small simulated file system that charges every block and file to a user and a group.
//
// Files have ids and no names, and may have holes. A call that fails changes nothing.

pub module

import clock { random_id }
import ./filesystem/handover_log { HandoverLog }
import ./quota {
  Account, Defaults, Grace, Ledger, Limits, Mismatch, NotCharged, Owner, OwnerKind, Owners, Refused,
  Tally, Usage,
}
import ./storage/block_map { BlockMap, Spot }
import ./storage/disk { Disk }

pub type BlockSize = disk.BlockSize

// A removed file's id never refers to another file. Each file system counts its ids from a random
// number, so one from a separately made file system finds no file, except by a remote chance.
pub type FileId = distinct Int

// This leaves the upper half of the positive Ints for counting on from the first id.
const first_id_choices = 1 << 62

pub type File {
  pub readonly owners: Owners,
  pub readonly size: Size,
  // The blocks that the file holds, of data and of pointers.
  pub readonly blocks: Size,
  map: BlockMap,
}

pub type Problem = no_such_file | disk_full | file_too_large

Problem is Shown {
  fn text(self) -> Text {
    match self {
      :no_such_file => "there's no such file"
      :disk_full => "the disk is full"
      :file_too_large => "the file would be too large"
    }
  }
}

pub type FileSystem {
  device: Disk,
  files: Map<FileId, File>,
  next_id: Int,
  pub readonly ledger: Ledger,
  handovers: HandoverLog,
  block_count: ProofOnly<u32>,
}
  // Each owner is charged for exactly their files, and for the blocks that are recorded for those.
  claim every owner: Owner {
    @ledger.account(owner).blocks.used == blocks_of(@files, owner)
      and @ledger.account(owner).files.used == files_of(@files, owner)
  }
  // What's recorded for a file is what its pointers lead to, pointer blocks included.
  claim every _, file in @files { file.is_counted_on(@device) }
  // No block is in two files, and none is lost.
  claim are_apart(@files, @device)
  claim @device.free_count + @files.values().sum(file => file.blocks) == @block_count
  claim every id, _ in @files { Int(id) < @next_id }
  claim every pub method { @next_id >= old @next_id }
  // Its books reflect all of its handovers, and it never forgets any books or any handover.
  claim @handovers.is_up_to_date(@ledger)
  claim every pub method { @handovers.highest_count >= old @handovers.highest_count }
  claim every pub method except [hand_over] {
    identical(@handovers.leavers, old @handovers.leavers)
  }

// Makes an empty file system. This is the only call that draws a random number.
pub fn FileSystem.new(
  block_count: u32,
  block_size: BlockSize = 1024,
  grace: Grace = Grace {},
) -> FileSystem uses Random {
  claim result.ledger.grace == grace and result.free_blocks() == block_count
  claim result.ledger.defaults == Defaults {}
  claim every owner: Owner { result.ledger.account(owner).is_blank() }
  claim result.handovers.leavers.is_empty() and result.handovers.highest_count == 0

  FileSystem {
    device: Disk(block_count, block_size),
    files: Map(),
    next_id: 1 + random_id(first_id_choices),
    ledger: Ledger(grace),
    handovers: HandoverLog(),
    block_count: proof_only(block_count),
  }
}

pub fn FileSystem.free_blocks(self) -> Size { @device.free_count }

// The most bytes that a file can have.
pub fn FileSystem.max_file_size(self) -> Size { block_map.max_blocks(@device) * @device.block_size }

// Returns a file's owners, its size and the number of its blocks.
pub fn FileSystem.stat(self, id: FileId) -> File? { try @files.get(id) }

pub fn FileSystem.set_limits(edit self, owner: Owner, limits: Limits, now: Moment) {
  claim @ledger.account(owner).own_limits() == limits
  claim @ledger.has_only_new_limits(old @ledger, owner, now)

  @ledger.set_limits(owner, limits, now)
}

pub fn FileSystem.set_exempt(edit self, owner: Owner, is_exempt: Bool, now: Moment) {
  claim @ledger.account(owner).is_exempt == is_exempt
  claim @ledger.has_only_new_mark(old @ledger, owner, now)

  @ledger.set_exempt(owner, is_exempt, now)
}

pub fn FileSystem.set_default(edit self, kind: OwnerKind, limits: Limits, now: Moment) {
  claim @ledger.defaults.users == if kind is :users { limits } else { old @ledger.defaults.users }
  claim @ledger.defaults.groups
    == if kind is :groups { limits } else { old @ledger.defaults.groups }
  claim @ledger.has_only_new_default(old @ledger, kind, now)

  @ledger.set_default(kind, limits, now)
}

pub fn FileSystem.set_grace(edit self, grace: Grace) {
  claim @ledger.grace == grace and @ledger.defaults == old @ledger.defaults
  claim every owner: Owner { @ledger.account(owner) == (old @ledger).account(owner) }

  @ledger.set_grace(grace)
}

// Makes an empty file.
pub fn FileSystem.create(edit self, owners: Owners, now: Moment) -> FileId fails Refused {
  claim succeeds == (old @ledger).allows(owners, Usage { files: 1 }, now)
  claim if fails { identical(self, old self) }
  claim if succeeds {
    Int(result) >= old @next_id
      and @files.get(result) is some(made)
      and made.owners == owners
      and made.blocks == 0
      and @changes_only(result, old self)
  }

  claim @ledger.is_fair_after(old @ledger, now) and @ledger.keeps_policy(old @ledger, now)

  @ledger.charge(owners, Usage { files: 1 }, now)
  id = FileId(@next_id)
  @next_id += 1
  map = BlockMap()
  proof map.on(@device).has_nothing()
  @files[id] = File { owners, size: 0, blocks: 0, map }
  id
}

// Writes all of `bytes` at an offset, or none of them. Only blocks that the file doesn't have yet
// are charged, so no limit stops an overwrite.
pub fn FileSystem.write(edit self, id: FileId, offset: Size, bytes: [u8], now: Moment)
    fails Refused | Problem {
  claim succeeds == (old self).allows_write(id, offset, bytes.size, now)
  claim if fails { identical(self, old self) }
  claim @changes_only(id, old self) and @stat(id)?.owners == (old self).stat(id)?.owners
  claim @ledger.is_fair_after(old @ledger, now) and @ledger.keeps_policy(old @ledger, now)
  claim before Disk.allocate(_) { Ledger.charge returned _ }

  max_size = @max_file_size()
  edit file = @files.get(id) else fail Problem.no_such_file
  if bytes.is_empty() { return }
  end = offset + bytes.size
  if end > max_size { fail Problem.file_too_large }

  block_size = @device.block_size
  needed = file.map.missing(@device, offset / block_size, end.ceil_div(block_size))
  if needed > @device.free_count { fail Problem.disk_full }
  @ledger.charge(file.owners, Usage { blocks: needed }, now)

  file.blocks += needed
  file.size = max(file.size, end)
  file.map.write(edit @device, offset, bytes)
  proof others_stay(@files, @device, old @files, old @device, id, @files[id].map)
}

// Fills the buffer from an offset, and returns how many bytes there were before the end of the
// file. A hole reads as zeros.
pub fn FileSystem.read(self, id: FileId, offset: Size, edit buffer: [u8]) -> Size fails Problem {
  file = @files.get(id) else fail Problem.no_such_file
  if offset >= file.size { return 0 }

  size = min(buffer.size, file.size - offset)
  file.map.read(@device, offset, edit buffer[..size])
  size
}

// Sets a file's size. Shrinking gives its blocks back, and growing adds a hole, which costs
// nothing.
pub fn FileSystem.truncate(edit self, id: FileId, size: Size) fails Problem {
  // No limit stands in the way.
  claim succeeds == ((old @files).has(id) and size <= (old self).max_file_size())
  claim if fails { identical(self, old self) }
  claim @changes_only(id, old self) and @stat(id)?.owners == (old self).stat(id)?.owners
  claim @ledger.has_only_shrunk(old @ledger)
  claim books_are_wrong never called

  proof @owners_are_charged(id)
  max_size = @max_file_size()
  edit file = @files.get(id) else fail Problem.no_such_file
  if size > max_size { fail Problem.file_too_large }

  if size < file.size {
    freed = file.map.cut(edit @device, size.ceil_div(@device.block_size))
    file.blocks -= freed
    release(edit @ledger, file.owners, Usage { blocks: freed })

    // Otherwise the rest of the last block would show again if the file grew.
    file.map.clear_rest_of_block(edit @device, size)
  }

  file.size = size
  proof others_stay(@files, @device, old @files, old @device, id, @files[id].map)
}

pub fn FileSystem.remove(edit self, id: FileId) fails Problem {
  // No limit stands in the way.
  claim succeeds == (old @files).has(id)
  claim if fails { identical(self, old self) }
  claim @changes_only(id, old self) and not @files.has(id)
  claim @ledger.has_only_shrunk(old @ledger)
  claim books_are_wrong never called

  proof @owners_are_charged(id)
  var file = @files.swap_remove(id) else fail Problem.no_such_file
  _ = file.map.cut(edit @device, 0)
  proof others_stay(@files, @device, old @files, old @device, id, file.map)
  proof file.map.on(@device).has_nothing()
  release(edit @ledger, file.owners, file.charge())
}

// Gives a file to another user, another group or both, along with its whole charge.
pub fn FileSystem.change_owners(edit self, id: FileId, owners: Owners, now: Moment)
    fails Refused | Problem {
  claim succeeds == (old self).allows_change(id, owners, now)
  claim if fails { identical(self, old self) }
  claim if succeeds { @files.get(id) is some(given) and given.owners == owners }
  claim @changes_only(id, old self) and @stat(id)?.blocks == (old self).stat(id)?.blocks
  claim @ledger.is_fair_after(old @ledger, now) and @ledger.keeps_policy(old @ledger, now)
  claim books_are_wrong never called

  spec files = old @files
  claim if succeeds { Ledger.transfer returned _ }
  claim Ledger.transfer.calls.size <= 1
  claim before Ledger.transfer(_, from, to, amount, _) {
    files.get(id) is some(held)
      and from == held.owners
      and to == owners
      and amount.blocks == held.blocks
      and amount.files == 1
  }

  proof @owners_are_charged(id)
  edit file = @files.get(id) else fail Problem.no_such_file
  @ledger.transfer(file.owners, owners, file.charge(), now) catch NotCharged(_) {
    books_are_wrong()
  }

  file.owners = owners
}

// Gives all of a leaver's files to another user, or none of them if that user lacks room, and takes
// off the leaver's limits and mark. Returns the files' ids, in the order in which they were
// created. It takes time in proportion to the number of files on the disk.
pub fn FileSystem.hand_over(edit self, leaver: u32, successor: u32, now: Moment) -> List<FileId>
    fails Refused {
  spec amount = (old @ledger).account(:user(leaver)).usage()
  spec taker = (old @ledger).account(:user(successor))
  claim succeeds == (leaver == successor or taker.allows(amount, old @ledger.grace, now))
  claim if fails or leaver == successor { identical(self, old self) }
  claim if succeeds and leaver == successor { result.is_empty() }
  claim if succeeds and leaver != successor {
    @is_new_user(leaver)
      and @ledger.account(:user(successor)).has_gained(taker, amount, @ledger.grace, now)
      and lists_files_of(old @files, leaver, result)
      and are_passed_on(@files, old @files, leaver, successor)
  }

  // It outlasts all books that were held here before it, and so does each earlier handover.
  claim if succeeds and leaver != successor {
    @handovers.has_only_new_leaver(old @handovers, leaver)
  }

  // Nobody else's account changes, and the successor is held to their limits.
  claim @ledger.grace == old @ledger.grace and @ledger.defaults == old @ledger.defaults
  claim every owner: Owner {
    owner == :user(leaver)
      or owner == :user(successor)
      or @ledger.account(owner) == (old @ledger).account(owner)
  }

  claim @ledger.account(:user(successor)).blocks.is_fair_after(taker.blocks, now)
    and @ledger.account(:user(successor)).files.is_fair_after(taker.files, now)
  claim identical(@device, old @device) and differ_only_in_user(@files, old @files, leaver)
  claim books_are_wrong never called

  if leaver == successor { return [] }

  // This is the only step that can be refused, so it comes first.
  @ledger.hand_over(leaver, successor, now)
  @handovers.record(leaver, edit @ledger)

  ids = ids_of(@files, leaver)
  reassign(edit @files, leaver, successor)
  ids
}

// Returns the ids of a user's files, in the order in which they were created.
fn ids_of(files: Map<FileId, File>, user: u32) -> List<FileId> {
  claim lists_files_of(files, user, result)

  var ids = files.filter_map((id, file) => if file.owners.user == user { id } else { none })
  ids.sort_by_int(id => Int(id))  // Ids count up, but a removal reorders the map.
  ids
}

// Makes the leaver's files the successor's. It's up to the caller to move their charge.
fn reassign(edit files: Map<FileId, File>, leaver: u32, successor: u32) {
  proved require leaver != successor
  claim differ_only_in_user(files, old files, leaver)
  claim are_passed_on(files, old files, leaver, successor)
  claim every _, file in files { file.owners.user != leaver }

  // The leaver's whole count goes to the successor, and nobody else's changes.
  claim every owner: Owner {
    owner == :user(leaver)
      or owner == :user(successor)
      or (blocks_of(files, owner) == blocks_of(old files, owner)
        and files_of(files, owner) == files_of(old files, owner))
  }

  claim blocks_of(files, :user(leaver)) == 0 and files_of(files, :user(leaver)) == 0
  claim blocks_of(files, :user(successor))
    == blocks_of(old files, :user(successor)) + blocks_of(old files, :user(leaver))
  claim files_of(files, :user(successor))
    == files_of(old files, :user(successor)) + files_of(old files, :user(leaver))

  for _, edit file in files {
    if file.owners.user == leaver { file.owners.user = successor }
  }
}

// Recounts every file from the pointers on the disk, and returns where the books disagree.
pub fn FileSystem.audit(self) -> List<Mismatch> {
  claim result.is_empty()

  @ledger.audit(@recount())
}

// Switches to other books, such as saved ones, with their limits, defaults, marks, deadlines and
// grace periods. Their usage may be out of date, so it's corrected by a recount, and the
// corrections are returned. A number that was handed over since those books keeps the own limits,
// mark and deadlines that it has now, since the saved ones are the leaver's.
pub fn FileSystem.restore(edit self, take ledger: Ledger, now: Moment) -> List<Mismatch> {
  claim @ledger.grace == ledger.grace and @ledger.defaults == ledger.defaults
  claim @handovers.highest_count == max(old @handovers.highest_count, ledger.handover_count)
  claim every owner: Owner {
    if (old @handovers).is_handed_over_since(owner, ledger) {
      @ledger.account(owner).keeps_its_own((old @ledger).account(owner), ledger.grace, now)
    } else {
      @ledger.account(owner).is_bound_like(ledger.account(owner))
        and @ledger.account(owner).keeps_time(ledger.account(owner), ledger.grace, now)
    }
  }

  count = @recount()
  live = replace(edit @ledger, ledger)
  corrections = @ledger.repair(count, now)
  @handovers.catch_up(edit @ledger, live, now)
  corrections
}

// This ignores File.blocks, which is one of the running totals that it's meant to check.
fn FileSystem.recount(self) -> Tally {
  claim every owner: Owner { result.usage(owner) == @ledger.account(owner).usage() }

  var count = Tally()
  for _, file in @files {
    invariant every owner: Owner {
      count.usage(owner).blocks + _rest.entry_list().sum(entry => entry.value.blocks_for(owner))
          == blocks_of(@files, owner)
        and count.usage(owner).files + _rest.entry_list().sum(entry => entry.value.files_for(owner))
          == files_of(@files, owner)
    }

    count.add(file.owners, Usage { blocks: file.map.count(@device), files: 1 }) catch _ {
      panic("a disk has fewer than 2^32 blocks, and its files fit in memory")
    }
  }

  count
}

fn File.charge(self) -> Usage { Usage { blocks: @blocks, files: 1 } }

fn release(edit ledger: Ledger, owners: Owners, amount: Usage) {
  claim every owner: Owner {
    (old ledger).account(owner)
      .usage()
      .is_sum_of(ledger.account(owner).usage(), if owners.has(owner) { amount } else { Usage {} })
  }

  claim ledger.has_only_shrunk(old ledger)

  ledger.release(owners, amount) catch _ { books_are_wrong() }
}

fn books_are_wrong() -> never { panic("a file's owners weren't charged for it") }

// A write needs room, on the disk and in both quotas, for just the blocks that it lacks.
spec fn FileSystem.allows_write(self, id: FileId, offset: Size, size: Size, now: Moment) -> Bool {
  file = @files.get(id) else return false
  if size == 0 { return true }
  if offset + size > @max_file_size() { return false }
  needed = file.map.on(@device)
    .lacks(offset / @device.block_size, (offset + size).ceil_div(@device.block_size))
  0 <= needed <= @device.free_count and @ledger.allows(file.owners, Usage { blocks: needed }, now)
}

// Each new owner needs room for the whole file.
spec fn FileSystem.allows_change(self, id: FileId, to: Owners, now: Moment) -> Bool {
  file = @files.get(id) else return false
  amount = Usage { blocks: file.blocks, files: 1 }
  (to.user == file.owners.user
      or @ledger.account(:user(to.user)).allows(amount, @ledger.grace, now))
    and (to.group == file.owners.group
      or @ledger.account(:group(to.group)).allows(amount, @ledger.grace, now))
}

spec fn FileSystem.changes_only(self, id: FileId, before: FileSystem) -> Bool {
  every other: FileId {
    other == id or identical(@files.get(other), before.files.get(other))
  }
}

// Whether a user has no files, and the account of one whom the books have never seen.
spec fn FileSystem.is_new_user(self, user: u32) -> Bool {
  @ledger.account(:user(user)) == Account.blank(@ledger.defaults.users)
    and every _, file in @files { file.owners.user != user }
}

// Whether these are just the ids of a user's files, from the oldest to the newest.
spec fn lists_files_of(files: Map<FileId, File>, user: u32, ids: [FileId]) -> Bool {
  is_in_order = every j in 0..ids.size {
    every i in 0..j { Int(ids[i]) < Int(ids[j]) }
  }

  is_in_order and every id: FileId {
    ids.has(id) == (files.get(id) is some(file) and file.owners.user == user)
  }
}

// Whether each file that was one user's is now another's.
spec fn are_passed_on(
  files: Map<FileId, File>,
  before: Map<FileId, File>,
  from: u32,
  to: u32,
) -> Bool {
  every id, was in before {
    was.owners.user != from or (files.get(id) is some(file) and file.owners.user == to)
  }
}

// Whether these are the same files as before, except for who owns those that were one user's.
spec fn differ_only_in_user(
  files: Map<FileId, File>,
  before: Map<FileId, File>,
  user: u32,
) -> Bool {
  (every id: FileId { files.has(id) == before.has(id) }) and every id, file in files {
    before.get(id) is some(was)
      and file == File { ..was, owners: Owners { ..was.owners, user: file.owners.user } }
      and (was.owners.user == user or file == was)
  }
}

spec fn File.blocks_for(self, owner: Owner) -> Int {
  if @owners.has(owner) { @blocks } else { 0 }
}

spec fn File.files_for(self, owner: Owner) -> Int {
  if @owners.has(owner) { 1 } else { 0 }
}

spec fn blocks_of(files: Map<FileId, File>, owner: Owner) -> Int {
  files.entry_list().sum(entry => entry.value.blocks_for(owner))
}

spec fn files_of(files: Map<FileId, File>, owner: Owner) -> Int {
  files.entry_list().sum(entry => entry.value.files_for(owner))
}

spec fn File.is_counted_on(self, device: Disk) -> Bool {
  @map.on(device).is_sound() and @blocks == @map.on(device).held()
}

spec fn are_apart(files: Map<FileId, File>, device: Disk) -> Bool {
  opaque

  every a, first in files {
    every b, second in files {
      a == b or first.map.on(device).is_apart_from(second.map.on(device))
    }
  }
}

// After a change to one file's map, the other files have the blocks that they had.
proof fn others_stay(
  files: Map<FileId, File>,
  device: Disk,
  before: Map<FileId, File>,
  earlier: Disk,
  id: FileId,
  map: BlockMap,
) {
  require are_apart(before, earlier) and every _, file in before { file.is_counted_on(earlier) }
  require before.has(id) and map.on(device).follows(before[id].map.on(earlier))
  require every other, file in files {
    if other == id { file.map == map } else { before.get(other) == file }
  }

  claim are_apart(files, device)
  claim every other, file in files { other == id or file.is_counted_on(device) }

  prove every other, file in files {
    other == id
      or (file.is_counted_on(device)
        and map.on(device).is_apart_from(file.map.on(device))
        and every spot: Spot {
          file.map.on(device).at(spot) == file.map.on(earlier).at(spot)
        })
  } by {
    if other != id { file.map.on(device).counts_as(file.map.on(earlier)) }
  }

  prove every a, first in files {
    every b, second in files {
      a == b or first.map.on(device).is_apart_from(second.map.on(device))
    }
  } by {
    if a != id and b != id and a != b {
      prove first.map.on(earlier).is_apart_from(second.map.on(earlier))
    }
  }
}

// A file's owners are charged for at least that file.
proof fn FileSystem.owners_are_charged(self, id: FileId) {
  claim if @files.get(id) is some(file) {
    @ledger.account(:user(file.owners.user)).covers(file.charge())
      and @ledger.account(:group(file.owners.group)).covers(file.charge())
  }
}
