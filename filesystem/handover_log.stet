// What a file system remembers of its handovers, so that a restore can't undo one.
//
// Books carry a count of handovers, and each handover raises it above that of all the books that
// the file system has held. So books are from before a handover exactly when their count is no more
// than the highest before it.
import ../quota { Ledger, Owner }

pub type HandoverLog {
  // No books that the file system has held had a higher count than this.
  pub readonly highest_count: u64 = 0,
  // For each number that was handed over, the highest count before its last handover.
  pub readonly leavers: Map<u32, u64> = Map(),
}
  claim are_all_behind(@leavers, @highest_count)

pub fn HandoverLog.new() -> HandoverLog { HandoverLog {} }

// Records a handover that has just been made in the books, and advances their count.
pub fn HandoverLog.record(edit self, leaver: u32, edit books: Ledger) {
  @leavers[leaver] = @highest_count

  // Only forged books can use up the count. All books are then from before this handover, where
  // wrapping around would make the leaver's seem later.
  @highest_count = @highest_count.saturating_add(1)
  books.handover_count = @highest_count
}

// Brings restored books up to date with the handovers that they're from before. Each of those
// numbers keeps its account from the live books, since the restored one is the leaver's.
pub fn HandoverLog.catch_up(edit self, edit books: Ledger, live: Ledger, now: Moment) {
  claim @highest_count == max(old @highest_count, old books.handover_count)
  claim identical(@leavers, old @leavers) and @is_up_to_date(books)
  claim books.grace == old books.grace and books.defaults == old books.defaults
  claim every owner: Owner {
    if (old self).is_handed_over_since(owner, old books) {
      books.account(owner).keeps_its_own(live.account(owner), books.grace, now)
    } else {
      books.account(owner) == (old books).account(owner)
    }
  }

  saved_count = books.handover_count
  var were_behind = false
  for leaver, count_before in @leavers {
    invariant were_behind
      or every user, before in @leavers { _rest.has(user) or before < saved_count }
    invariant every owner: Owner {
      if @is_handed_over_since(owner, old books) and owner is :user(user) and not _rest.has(user) {
        books.account(owner).keeps_its_own(live.account(owner), books.grace, now)
      } else {
        books.account(owner) == (old books).account(owner)
      }
    }

    if saved_count <= count_before {
      books.carry_over(:user(leaver), live, now)
      were_behind = true
    }
  }

  @highest_count = max(@highest_count, saved_count)
  if were_behind { books.handover_count = @highest_count }
}

// Whether an owner's number was handed over after the time of some books.
pub spec fn HandoverLog.is_handed_over_since(self, owner: Owner, books: Ledger) -> Bool {
  owner is :user(user)
    and @leavers.get(user) is some(count_before)
    and books.handover_count <= count_before
}

// Whether the log knows of some books, and they lack none of its handovers.
pub spec fn HandoverLog.is_up_to_date(self, books: Ledger) -> Bool {
  books.handover_count <= @highest_count and are_all_behind(@leavers, books.handover_count)
}

// Whether a count has passed each of these handovers, or else is used up and can't.
spec fn are_all_behind(leavers: Map<u32, u64>, count: u64) -> Bool {
  count == u64.max_value() or every _, count_before in leavers { count_before < count }
}

// Whether this is an earlier log with one more handover, which is after all the books that it knew.
pub spec fn HandoverLog.has_only_new_leaver(self, before: HandoverLog, leaver: u32) -> Bool {
  @leavers.get(leaver) == before.highest_count and every other: u32 {
    other == leaver or @leavers.get(other) == before.leavers.get(other)
  }
}
