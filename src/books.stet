// Files each of a ship's entries under its voyage and period. No total is stored or carried over
// from one grouping to the next: a ledger is always worked out from the entries.
import time { DayNumber }
import ./daily { Accrual }
import ./itinerary { Cargo, Itinerary }
import ./ledger { Account, Kind, Ledger }
import ./money { Money }

// `call` is a position in the itinerary.
pub data Charge { call: Size, amount: Money }

// `period_ends` has the last day of each closed period, in order.
pub data Books { charges: List<Charge>, daily_costs: List<Accrual>, period_ends: List<DayNumber> }

const start_of_time: DayNumber = -719_528  // 0000-01-01
const end_of_time: DayNumber = 2_932_896   // 9999-12-31, the last day that there is

pub fn Books.empty() -> Books { Books { charges: [], daily_costs: [], period_ends: [] } }

pub fn Books.open_period(self) -> Int { @period_ends.size + 1 }

fn Books.period_on(self, day: DayNumber) -> Int {
  claim if @period_ends.is_sorted() { result == @period_of(day) }

  @period_ends.partition_point(end => end < day) + 1
}

// A day belongs to the call that the ship is at or bound for, and after the last call to that one.
fn voyage_on(route: Itinerary, day: DayNumber) -> Int {
  claim result == voyage_of(route, day)

  at = route.calls.partition_point(call => call.departed < day)
  route.calls[min(at, route.calls.size - 1)].voyage
}

pub fn Books.ledger(self, route: Itinerary) -> Ledger {
  require @charges.all(charge => charge.call < route.calls.size)
  require @daily_costs.is_empty() or not route.calls.is_empty()
  require @period_ends.is_sorted()

  // Every cent of every entry is filed once, however the calls are grouped.
  claim result.total(:port_charges) == @charges.sum(charge => charge.amount.units)
  claim result.total(:cargo_income) == route.cargoes.sum(cargo => cargo.income.units)
  claim result.total(:daily_costs) == @daily_costs.sum(cost => cost.amount.units)

  // An account has the charges of its own calls, what the cargoes that its voyage loaded have
  // earned in its period, and the cost of each of its own days.
  claim every account: Account {
    result.balance(account).units
      == @charged(route, @charges, account)
        + @earned(route, route.cargoes, account)
        + @borne(route, account, end_of_time)
  }

  var filed = Ledger.new()
  @file_charges(route, edit filed)
  @file_income(route, edit filed)
  if not @daily_costs.is_empty() { @file_daily_costs(route, edit filed) }
  filed
}

fn Books.file_charges(self, route: Itinerary, edit filed: Ledger) {
  proved require @period_ends.is_sorted()
  claim has_gained(filed, old filed, :port_charges, @charges.sum(charge => charge.amount.units))
  claim every account: Account {
    filed.balance(account).units
      == (old filed).balance(account).units + @charged(route, @charges, account)
  }

  // A charge falls in the period in which the ship leaves its call.
  for charge in @charges {
    call = route.calls[charge.call]
    account = Account {
      voyage: call.voyage,
      period: @period_on(call.departed),
      kind: :port_charges,
    }

    filed.post(account, charge.amount)
  }
}

fn Books.file_income(self, route: Itinerary, edit filed: Ledger) {
  proved require @period_ends.is_sorted()
  claim has_gained(filed, old filed, :cargo_income, route.cargoes.sum(cargo => cargo.income.units))
  claim every account: Account {
    filed.balance(account).units
      == (old filed).balance(account).units + @earned(route, route.cargoes, account)
  }

  for cargo in route.cargoes {
    @file_freight(route.freight(cargo), route.calls[cargo.loaded].voyage, edit filed)
  }
}

// Files under one voyage what a cargo earns in each period that its days reach.
fn Books.file_freight(self, freight: Accrual, voyage: Int, edit filed: Ledger) {
  proved require @period_ends.is_sorted()
  claim has_gained(filed, old filed, :cargo_income, freight.amount.units)
  claim every account: Account {
    filed.balance(account).units
      == (old filed).balance(account).units + @share_of(freight, voyage, account)
  }

  var done: Money = 0
  for period in @period_on(freight.first_day)..@period_on(freight.last_day) + 1 {
    invariant done.units == freight.cents_by(@end_of(period - 1))
    invariant every account: Account {
      filed.balance(account).units
        == (old filed).balance(account).units
          + if account.period < period { @share_of(freight, voyage, account) } else { 0 }
    }

    accrued = freight.accrued(@period_ends.get(period - 1) else end_of_time)
    filed.post(Account { voyage, period, kind: :cargo_income }, accrued - done)
    done = accrued
  }
}

// Cuts time wherever the voyage or the period may change, and files what ran up in each piece.
fn Books.file_daily_costs(self, route: Itinerary, edit filed: Ledger) {
  proved require @period_ends.is_sorted()
  claim has_gained(filed, old filed, :daily_costs, @daily_costs.sum(cost => cost.amount.units))
  claim every account: Account {
    filed.balance(account).units
      == (old filed).balance(account).units + @borne(route, account, end_of_time)
  }

  var cuts = route.calls.map(call => call.departed) + @period_ends
  cuts.sort()
  cuts.push(end_of_time)

  // No call or period ends between one cut and the next, so those days all have one account.
  prove every call in route.calls { cuts.has(call.departed) }
  prove every end in @period_ends { cuts.has(end) }

  var done: Money = 0
  spec var previous = start_of_time - 1
  for at, day in cuts {
    invariant previous == if at == 0 { start_of_time - 1 } else { Int(cuts[at - 1]) }
    invariant done.units == @run_up(previous)
    invariant every account: Account {
      filed.balance(account).units
        == (old filed).balance(account).units + @borne(route, account, previous)
    }

    // By the last cut, every cost has run up in full.
    invariant if at == cuts.size { done.units == @daily_costs.sum(cost => cost.amount.units) }

    accrued = @daily_costs.sum(cost => cost.accrued(day))
    account = Account { voyage: voyage_on(route, day), period: @period_on(day), kind: :daily_costs }

    // No cut lies inside this piece, so all that ran up in it is this account's.
    prove every cut in cuts { cut <= previous or cut >= day }
    prove every other: Account {
      @borne(route, other, day) - @borne(route, other, previous)
        == if other == account { @run_up(day) - @run_up(previous) } else { 0 }
    } by {
      uncut_days_go_together(self, route, other, previous, day)
    }

    filed.post(account, accrued - done)
    done = accrued
    spec previous = day
  }
}

// ## The calls and the books together

// A ship's calls, with the books whose charges have their positions among those calls.
pub data Snapshot { route: Itinerary, books: Books }

pub fn Snapshot.ledger(self) -> Ledger { @books.ledger(@route) }

// Whether any money depends on the call at a position.
pub fn Snapshot.is_in_use(self, at: Int) -> Bool {
  @books.charges.any(charge => charge.call == at)
    or @route.has_cargo_at(at)
    or (@route.calls.size == 1 and not @books.daily_costs.is_empty())
}

// ## Terms and lemmas for the claims

// The total of one kind has risen by `cents`, and the others are as they were.
spec fn has_gained(now: Ledger, before: Ledger, kind: Kind, cents: Int) -> Bool {
  every each: Kind {
    now.total(each) == before.total(each) + if each == kind { cents } else { 0 }
  }
}

// A day is in the period after those that ended before it.
spec fn Books.period_of(self, day: Int) -> Int { 1 + @period_ends.count(end => end < day) }

// A day is in the voyage of the first call that the ship hasn't left before it, or else of the
// last.
spec fn voyage_of(route: Itinerary, day: Int) -> Int {
  at = route.calls.find_where(call => call.departed >= day) else (route.calls.size - 1)
  route.calls.get(at)?.voyage else 0
}

spec fn Books.is_call_of(self, route: Itinerary, at: Int, account: Account) -> Bool {
  route.calls.get(at) is some(call)
    and call.voyage == account.voyage
    and @period_of(call.departed) == account.period
}

spec fn Books.charged(self, route: Itinerary, charges: [Charge], account: Account) -> Int {
  charges.sum(
    charge => if account.kind == :port_charges and @is_call_of(route, charge.call, account) {
      charge.amount.units
    } else {
      0
    }
  )
}

// A period has the days after the end of the one before it, through its own end.
spec fn Books.end_of(self, period: Int) -> Int {
  if period < 1 { start_of_time - 1 } else { @period_ends.get(period - 1) else end_of_time }
}

spec fn Books.share_of(self, freight: Accrual, voyage: Int, account: Account) -> Int {
  if account.kind != :cargo_income or account.voyage != voyage { return 0 }
  freight.cents_by(@end_of(account.period)) - freight.cents_by(@end_of(account.period - 1))
}

spec fn Books.earned(self, route: Itinerary, cargoes: [Cargo], account: Account) -> Int {
  cargoes.sum(
    cargo => if account.kind == :cargo_income
        and route.calls.get(cargo.loaded)?.voyage == account.voyage {
      route.earned_by(cargo, @end_of(account.period))
        - route.earned_by(cargo, @end_of(account.period - 1))
    } else {
      0
    }
  )
}

// What all the daily costs have come to by the end of a day.
spec fn Books.run_up(self, day: Int) -> Int { @daily_costs.sum(cost => cost.cents_by(day)) }

spec fn Books.is_day_of(self, route: Itinerary, day: Int, account: Account) -> Bool {
  account.kind == :daily_costs
    and account.voyage == voyage_of(route, day)
    and account.period == @period_of(day)
}

// Goes one day at a time, and adds up the cost of those that are the account's.
spec fn Books.borne(self, route: Itinerary, account: Account, through: Int) -> Int {
  decreases through - start_of_time + 1
  claim if @daily_costs.is_empty() { result == 0 }

  if through < start_of_time { return 0 }
  cost_of_day = @run_up(through) - @run_up(through - 1)
  @borne(route, account, through - 1)
    + if @is_day_of(route, through, account) { cost_of_day } else { 0 }
}

// Until a call or a period ends, one account bears every day.
proof fn uncut_days_go_together(
  books: Books,
  route: Itinerary,
  account: Account,
  after: Int,
  through: Int,
) {
  require start_of_time - 1 <= after <= through
  require every call in route.calls { call.departed <= after or call.departed >= through }
  require every end in books.period_ends { end <= after or end >= through }
  decreases through - after

  claim books.borne(route, account, through) - books.borne(route, account, after)
    == if books.is_day_of(route, through, account) {
      books.run_up(through) - books.run_up(after)
    } else {
      0
    }

  if after < through {
    uncut_days_go_together(books, route, account, after, through - 1)
  }
}

// A ledger after a delay has the totals of the one before it.
pub proof fn delay_keeps_the_totals(before: Snapshot, at: Size, days: Int, kind: Kind) {
  require before.books.charges.all(charge => charge.call < before.route.calls.size)
  require before.books.period_ends.is_sorted()
  require at < before.route.calls.size and days != 0

  claim if before.route.delayed(at, days) returns after {
    before.books.ledger(after).total(kind) == before.books.ledger(before.route).total(kind)
  }
}
