// A fresh count of what each owner uses. It shares no structure with the ledger that it checks.
import ./account { Owner, Owners, Usage }

pub type Tally { pub readonly totals: Map<Owner, Usage> }

// An owner's total would be too large for the books to hold.
pub data Overflow {}

pub Overflow is Shown {
  fn text(self) -> Text { "an owner has too many blocks or files to count" }
}

pub fn Tally.new() -> Tally {
  claim every owner: Owner { result.usage(owner) == Usage {} }

  Tally { totals: Map() }
}

pub fn Tally.usage(self, owner: Owner) -> Usage { @totals.get(owner) else Usage {} }

// Counts `amount` for both the user and the group.
pub fn Tally.add(edit self, owners: Owners, amount: Usage) fails Overflow {
  claim if fails { identical(self, old self) }
  claim if succeeds {
    every owner: Owner {
      @usage(owner)
        .is_sum_of((old self).usage(owner), if owners.has(owner) { amount } else { Usage {} })
    }
  }

  user = sum(@usage(:user(owners.user)), amount)
  group = sum(@usage(:group(owners.group)), amount)
  @totals[:user(owners.user)] = user
  @totals[:group(owners.group)] = group
}

fn sum(a: Usage, b: Usage) -> Usage {
  Usage {
    blocks: Size.of(a.blocks + b.blocks) else fail Overflow {},
    files: Size.of(a.files + b.files) else fail Overflow {},
  }
}
