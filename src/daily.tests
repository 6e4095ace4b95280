test "odd cents fall on fixed days" {
  cost = Accrual { first_day: 1, last_day: 3, amount: 100 }
  expect [0, 1, 2, 3, 4].map(day => "{cost.accrued(day)}").join(" ")
    == "0.00 33.33 66.66 100.00 100.00"
}

test "the largest cost can run for the longest time" {
  cost = Accrual { first_day: -719_528, last_day: 2_932_896, amount: 1_000_000_000 }
  expect cost.accrued(2_932_895) == 999_999_726.20
}

test "a credit for the same days cancels a cost on every day" (cost: Accrual, day: DayNumber) {
  expect cost.accrued(day) + Accrual { ..cost, amount: -cost.amount }.accrued(day) == 0
}
