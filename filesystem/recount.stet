// The calls that count every file afresh: an audit, and a restore of saved books.

part of filesystem

// Recounts every file from the pointers on the disk, and returns where the books disagree.
pub fn FileSystem.audit(self) -> List<Mismatch> {
  claim result.is_empty()

  @ledger.audit(@recount())
}

// Switches to other books, such as saved ones, with their limits, defaults, marks, deadlines and
// grace periods. Their usage may be out of date, so it's corrected by a recount, and the
// corrections are returned. A number that was handed over since those books keeps the own limits,
// mark and deadlines that it has now, since the saved ones are the leaver's.
pub fn FileSystem.restore(edit self, take ledger: Ledger, now: Moment) -> List<Mismatch> {
  claim @ledger.grace == ledger.grace and @ledger.defaults == ledger.defaults
  claim @handovers.highest_count == max(old @handovers.highest_count, ledger.handover_count)
  claim every owner: Owner {
    if (old @handovers).is_handed_over_since(owner, ledger) {
      @ledger.account(owner).keeps_its_own((old @ledger).account(owner), ledger.grace, now)
    } else {
      @ledger.account(owner).is_bound_like(ledger.account(owner))
        and @ledger.account(owner).keeps_time(ledger.account(owner), ledger.grace, now)
    }
  }

  count = @recount()
  live = replace(edit @ledger, ledger)
  corrections = @ledger.repair(count, now)
  @handovers.catch_up(edit @ledger, live, now)
  corrections
}

// This ignores File.blocks, which is one of the running totals that it's meant to check.
fn FileSystem.recount(self) -> Tally {
  claim every owner: Owner { result.usage(owner) == @ledger.account(owner).usage() }

  var count = Tally()
  for _, file in @files {
    invariant every owner: Owner {
      count.usage(owner).blocks + _rest.entry_list().sum(entry => entry.value.blocks_for(owner))
          == blocks_of(@files, owner)
        and count.usage(owner).files + _rest.entry_list().sum(entry => entry.value.files_for(owner))
          == files_of(@files, owner)
    }

    count.add(file.owners, Usage { blocks: file.map.count(@device), files: 1 }) catch _ {
      panic("a disk has fewer than 2^32 blocks, and its files fit in memory")
    }
  }

  count
}
