// The helpers that several test files share. They use only what an importer of the package can.
import quota { Ledger, Limit, Limits, Owner, Owners, Refused, Resource, Usage }
import quota/filesystem { FileId, FileSystem, Problem }

pub const start = Moment.epoch()

pub fn day(number: Int) -> Moment { start + number * 24h }
pub fn user(id: u32) -> Owners { Owners { user: id, group: 100 } }
pub fn blocks(count: Size) -> Usage { Usage { blocks: count } }
pub fn on_blocks(limit: Limit) -> Limits { Limits { blocks: limit } }

// The bytes vary with their place and with the size, so a test that compares contents notices a
// block that's out of order or from another file.
pub fn kib(count: Size) -> List<u8> {
  List.filled_by(count * 1024, at => u8(1 + (count + at) % 251))
}

pub fn make_file(
  edit fs: FileSystem,
  owners: Owners,
  size_in_kib: Size,
  now: Moment = start,
) -> FileId {
  id = fs.create(owners, now)
  fs.write(id, 0, kib(size_in_kib), now)
  id
}

// Returns a file's bytes, up to the first 64 KiB.
pub fn contents(fs: FileSystem, id: FileId) -> List<u8> {
  var buffer = List.filled(64 * 1024, u8('?'))
  size = fs.read(id, 0, edit buffer)
  copy buffer[..size]
}

pub fn listed(ledger: Ledger) -> List<Owner> { ledger.accounts().map(((owner, _)) => owner) }
pub fn usage(ledger: Ledger, owner: Owner) -> Usage { ledger.account(owner).usage() }

// Returns a user's deadline for blocks.
pub fn deadline(ledger: Ledger, id: u32) -> Moment? { ledger.account(:user(id)).blocks.deadline }

// Returns why a call was refused, or none if it succeeded. Any other failure fails the test.
pub fn refusal_of<T>(call: fn() -> T fails Refused | Problem) -> Refused? {
  _ = call() catch Refused(refused) { return refused }
  none
}

// Returns the words of a call's failure, or none if it succeeded.
pub fn failure_of<T, E: Shown>(call: fn() -> T fails E) -> Text? {
  _ = call() catch failure { return "{failure}" }
  none
}

pub fn past_hard_limit(owner: Owner, resource: Resource) -> Refused {
  Refused { owner, resource, reason: :hard_limit }
}

pub fn out_of_grace(owner: Owner, resource: Resource) -> Refused {
  Refused { owner, resource, reason: :grace_expired }
}
