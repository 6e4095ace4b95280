// A ship's money, filed by voyage, period and kind.
import sql { Row }
import ./money { Money }

pub type Kind = cargo_income | port_charges | daily_costs
pub Kind is Row

// A ship's periods are numbered from 1, and the open one comes after those that are closed.
pub data Account { voyage: Int, period: Int, kind: Kind }

pub type Ledger { pub readonly balances: Map<Account, Money> }

pub fn Ledger.new() -> Ledger { Ledger { balances: Map() } }

pub fn Ledger.balance(self, account: Account) -> Money { @balances.get(account) else 0 }

// The ship's total of one kind in cents, over every voyage and period.
pub spec fn Ledger.total(self, kind: Kind) -> Int {
  @balances.entry_list().sum(entry => if entry.key.kind == kind { entry.value.units } else { 0 })
}

pub fn Ledger.post(edit self, account: Account, amount: Money) {
  claim @balance(account) == (old self).balance(account) + amount
  claim every other: Account {
    other == account or @balance(other) == (old self).balance(other)
  }

  claim every kind: Kind {
    @total(kind) == (old self).total(kind) + if kind == account.kind { amount.units } else { 0 }
  }

  @balances.get_or_insert(account, 0) += amount
}

// Returns what has to be added to `earlier` to get this ledger.
pub fn Ledger.since(self, earlier: Ledger) -> Ledger {
  claim every account: Account {
    earlier.balance(account) + result.balance(account) == @balance(account)
  }

  var change = copy self
  for account, amount in earlier.balances { change.post(account, -amount) }
  change
}

// Returns the report that closes a period, given the sum of all earlier reports.
pub fn Ledger.unreported(self, reported: Ledger, closing: Int) -> Ledger {
  // With it, the reports add up to this ledger for every closed period. It has nothing of the open
  // one.
  claim every account: Account {
    if account.period <= closing {
      reported.balance(account) + result.balance(account) == @balance(account)
    } else {
      result.balance(account) == 0
    }
  }

  var report = @since(reported)
  report.balances.retain((account, amount) => account.period <= closing and amount != 0)
  report
}
