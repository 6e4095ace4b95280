import ./itinerary { Call, Earning }

// Calls that end on days 10, 20 and 30, with a cargo from the second to the third.
fn three_calls(voyages: [Int], earning: Earning = :on_discharge) -> Itinerary {
  calls = List.filled_by(3, at => Call {
    id: at,
    arrived: 10 * at + 8,
    departed: 10 * at + 10,
    voyage: voyages[at],
  })

  Itinerary.of(calls, [Cargo { loaded: 1, discharge: :at(2), income: 900, earning }])
    else panic("it's valid")
}

fn Ledger.at(self, voyage: Int, period: Int, kind: Kind) -> Money {
  @balance(Account { voyage, period, kind })
}

test "charges follow their calls, income its cargo, and daily costs the days" {
  books = Books {
    charges: [Charge { call: 0, amount: 5 }, Charge { call: 1, amount: 7 }],
    daily_costs: [Accrual { first_day: 1, last_day: 40, amount: 400 }],
    period_ends: [],
  }

  filed = books.ledger(three_calls([1, 2, 2]))
  expect filed.at(1, 1, :port_charges) == 5 and filed.at(2, 1, :port_charges) == 7
  expect filed.at(1, 1, :cargo_income) == 0 and filed.at(2, 1, :cargo_income) == 900

  // The days before the first call and after the last have voyages too.
  expect filed.at(1, 1, :daily_costs) == 100 and filed.at(2, 1, :daily_costs) == 300

  change = books.ledger(three_calls([1, 1, 1])).since(filed)
  expect change.at(1, 1, :daily_costs) == 300 and change.at(2, 1, :daily_costs) == -300
}

test "a period's last day is inside it" {
  books = Books {
    charges: [Charge { call: 1, amount: 7 }],
    daily_costs: [Accrual { first_day: 1, last_day: 40, amount: 400 }],
    period_ends: [20, 29],
  }

  filed = books.ledger(three_calls([1, 2, 2]))
  expect filed.at(2, 1, :port_charges) == 7 and filed.at(2, 3, :cargo_income) == 900
  expect [1, 2, 3].map(period => filed.at(2, period, :daily_costs).units) == [100_00, 90_00, 110_00]
}

test "income that's earned by days is in each day's period, and all in the cargo's voyage" {
  // The cargo has the 13 days from day 18. The second period is just its first day, and the fourth
  // just its last.
  books = Books { charges: [], daily_costs: [], period_ends: [17, 18, 29, 30] }
  filed = books.ledger(three_calls([1, 2, 2], :by_days))
  expect [1, 2, 3, 4, 5].map(period => filed.at(2, period, :cargo_income).units)
    == [0, 69_23, 761_53, 69_24, 0]
  expect filed.balances.all((account, _) => account.voyage == 2)
}
