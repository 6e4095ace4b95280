// The days on which a cargo earns its income.
part of itinerary

fn Itinerary.last_day(self, cargo: Cargo) -> DayNumber {
  match cargo.discharge {
    :at(call) => @calls[call].departed
    :expected(day) => max(day, @calls[cargo.loaded].departed)
  }
}

// Whether a cargo is still aboard that should have been discharged by the end of a day.
pub fn Itinerary.has_overdue_cargo(self, day: DayNumber) -> Bool {
  claim result
    == any cargo in @cargoes { cargo.discharge is :expected(_) and day >= @days_of(cargo).1 }

  @cargoes.any(cargo => cargo.is_aboard() and @last_day(cargo) <= day)
}

// Returns a cargo's income, with the days that earn it.
pub fn Itinerary.freight(self, cargo: Cargo) -> Accrual {
  require cargo.loaded < @calls.size
  claim result.amount == cargo.income
  claim every day: Int { result.cents_by(day) == @earned_by(cargo, day) }

  last_day = @last_day(cargo)
  first_day = match cargo.earning {
    :on_discharge => last_day
    :by_days => @calls[cargo.loaded].arrived
  }

  Accrual { first_day, last_day, amount: cargo.income }
}

// A cargo's first day and its last, for claims.
pub spec fn Itinerary.days_of(self, cargo: Cargo) -> (Int, Int) {
  loading = @calls.get(cargo.loaded) else return (0, 0)
  match cargo.discharge {
    :at(call) => (loading.arrived, @calls.get(call)?.departed else 0)
    :expected(day) => (loading.arrived, max(day, loading.departed))
  }
}

// What a cargo has earned by the end of a day, in cents.
pub spec fn Itinerary.earned_by(self, cargo: Cargo, day: Int) -> Int {
  (first, last) = @days_of(cargo)
  if day >= last { return cargo.income.units }
  if day < first or cargo.earning == :on_discharge { return 0 }
  cargo.income.units * (day - first + 1) / (last - first + 1)
}

// Earned by days, any run of a cargo's days has its exact share, to within less than a cent.
pub proof fn freight_is_divided_by_days(route: Itinerary, cargo: Cargo, from: Int, through: Int) {
  spec first = route.days_of(cargo).0
  spec last = route.days_of(cargo).1

  require cargo.earning == :by_days and first <= from <= through <= last

  spec all_days = last - first + 1
  spec cents = route.earned_by(cargo, through) - route.earned_by(cargo, from - 1)
  claim -all_days < cents * all_days - cargo.income.units * (through - from + 1) < all_days
}
