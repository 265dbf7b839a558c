// Handing a leaver's files to another user. handover_log.stet makes that outlast a restore.

part of filesystem

// Gives all of a leaver's files to another user, or none of them if that user lacks room, and takes
// off the leaver's limits and mark. Returns the files' ids, in the order in which they were
// created. It takes time in proportion to the number of files on the disk.
pub fn FileSystem.hand_over(edit self, leaver: u32, successor: u32, now: Moment) -> List<FileId>
    fails Refused {
  spec amount = (old @ledger).account(:user(leaver)).usage()
  spec taker = (old @ledger).account(:user(successor))
  claim succeeds == (leaver == successor or taker.allows(amount, old @ledger.grace, now))
  claim if fails or leaver == successor { identical(self, old self) }
  claim if succeeds and leaver == successor { result.is_empty() }
  claim if succeeds and leaver != successor {
    @is_new_user(leaver)
      and @ledger.account(:user(successor)).has_gained(taker, amount, @ledger.grace, now)
      and lists_files_of(old @files, leaver, result)
      and are_passed_on(@files, old @files, leaver, successor)
  }

  // It outlasts all books that were held here before it, and so does each earlier handover.
  claim if succeeds and leaver != successor {
    @handovers.has_only_new_leaver(old @handovers, leaver)
  }

  // Nobody else's account changes, and the successor is held to their limits.
  claim @ledger.grace == old @ledger.grace and @ledger.defaults == old @ledger.defaults
  claim every owner: Owner {
    owner == :user(leaver)
      or owner == :user(successor)
      or @ledger.account(owner) == (old @ledger).account(owner)
  }

  claim @ledger.account(:user(successor)).blocks.is_fair_after(taker.blocks, now)
    and @ledger.account(:user(successor)).files.is_fair_after(taker.files, now)
  claim identical(@device, old @device) and differ_only_in_user(@files, old @files, leaver)
  claim books_are_wrong never called

  if leaver == successor { return [] }

  // This is the only step that can be refused, so it comes first.
  @ledger.hand_over(leaver, successor, now)
  @handovers.record(leaver, edit @ledger)

  ids = ids_of(@files, leaver)
  reassign(edit @files, leaver, successor)
  ids
}

// Returns the ids of a user's files, in the order in which they were created.
fn ids_of(files: Map<FileId, File>, user: u32) -> List<FileId> {
  claim lists_files_of(files, user, result)

  var ids = files.filter_map((id, file) => if file.owners.user == user { id } else { none })
  ids.sort_by_int(id => Int(id))  // Ids count up, but a removal reorders the map.
  ids
}

// Makes the leaver's files the successor's. It's up to the caller to move their charge.
fn reassign(edit files: Map<FileId, File>, leaver: u32, successor: u32) {
  proved require leaver != successor
  claim differ_only_in_user(files, old files, leaver)
  claim are_passed_on(files, old files, leaver, successor)
  claim every _, file in files { file.owners.user != leaver }

  // The leaver's whole count goes to the successor, and nobody else's changes.
  claim every owner: Owner {
    owner == :user(leaver)
      or owner == :user(successor)
      or (blocks_of(files, owner) == blocks_of(old files, owner)
        and files_of(files, owner) == files_of(old files, owner))
  }

  claim blocks_of(files, :user(leaver)) == 0 and files_of(files, :user(leaver)) == 0
  claim blocks_of(files, :user(successor))
    == blocks_of(old files, :user(successor)) + blocks_of(old files, :user(leaver))
  claim files_of(files, :user(successor))
    == files_of(old files, :user(successor)) + files_of(old files, :user(leaver))

  for _, edit file in files {
    if file.owners.user == leaver { file.owners.user = successor }
  }
}

// Whether a user has no files, and the account of one whom the books have never seen.
spec fn FileSystem.is_new_user(self, user: u32) -> Bool {
  @ledger.account(:user(user)) == Account.blank(@ledger.defaults.users)
    and every _, file in @files { file.owners.user != user }
}

// Whether these are just the ids of a user's files, from the oldest to the newest.
spec fn lists_files_of(files: Map<FileId, File>, user: u32, ids: [FileId]) -> Bool {
  is_in_order = every j in 0..ids.size {
    every i in 0..j { Int(ids[i]) < Int(ids[j]) }
  }

  is_in_order and every id: FileId {
    ids.has(id) == (files.get(id) is some(file) and file.owners.user == user)
  }
}

// Whether each file that was one user's is now another's.
spec fn are_passed_on(
  files: Map<FileId, File>,
  before: Map<FileId, File>,
  from: u32,
  to: u32,
) -> Bool {
  every id, was in before {
    was.owners.user != from or (files.get(id) is some(file) and file.owners.user == to)
  }
}

// Whether these are the same files as before, except for who owns those that were one user's.
spec fn differ_only_in_user(
  files: Map<FileId, File>,
  before: Map<FileId, File>,
  user: u32,
) -> Bool {
  (every id: FileId { files.has(id) == before.has(id) }) and every id, file in files {
    before.get(id) is some(was)
      and file == File { ..was, owners: Owners { ..was.owners, user: file.owners.user } }
      and (was.owners.user == user or file == was)
  }
}
