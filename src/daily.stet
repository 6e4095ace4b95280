// Amounts that run up by the day, such as crew, hire and freight.
import time { DayNumber }
import ./money { Amount, Money }

// `amount` is for all of its days together, the first and the last included.
pub data Accrual { first_day: DayNumber, last_day: DayNumber, amount: Amount }
  where @first_day <= @last_day

// Returns the part of the amount that has run up by the end of a day. Only this running total is
// rounded, so each odd cent belongs to a fixed day, wherever the voyages are cut.
pub fn Accrual.accrued(self, day: DayNumber) -> Money {
  claim result.units == @cents_by(day)
  claim if day < @first_day { result == 0 }
  claim if day >= @last_day { result == @amount }

  if day < @first_day { return 0 }
  if day >= @last_day { return @amount }
  Money.units(@amount.units * (day - @first_day + 1) / (@last_day - @first_day + 1))
}

// The same for claims, in cents: the amount times the share of its days that are over.
pub spec fn Accrual.cents_by(self, day: Int) -> Int {
  all_days = @last_day - @first_day + 1
  @amount.units * min(max(day - @first_day + 1, 0), all_days) / all_days
}

// Any run of days bears its exact share of an amount, to within less than a cent.
pub proof fn is_divided_by_days(accrual: Accrual, after: DayNumber, through: DayNumber) {
  require after <= through

  spec all_days = accrual.last_day - accrual.first_day + 1
  spec days = max(min(through, accrual.last_day) - max(after, accrual.first_day - 1), 0)
  spec cents = accrual.accrued(through).units - accrual.accrued(after).units
  claim -all_days < cents * all_days - accrual.amount.units * days < all_days
}
