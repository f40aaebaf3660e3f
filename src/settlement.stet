// How a claim is followed from its first letter until the mill has paid it.
import json { Json }
import ./terms { Money }

// A claim's amount, or what's been asked or paid of it. None of those is ever negative.
pub type Balance = Money where it >= 0

pub data Standing {
  amount: Balance,  // What the delivery justifies now.
  claimed: Balance,
  most_claimed: Balance,  // The highest that `claimed` has ever been.
  credited: Balance,
  is_dropped: Bool,
}

pub type Status = overstated | overpaid | dropped | unsent | sent | settled
pub Status is Json

pub fn Standing.status(self) -> Status {
  // A claim that needs correcting or refunding is never hidden, even by a drop.
  claim (result is :overstated) == (@claimed > @amount)
  claim (result is :overpaid) == (@claimed <= @amount and @credited > @claimed)

  spec is_in_order = @credited <= @claimed <= @amount
  claim (result is :dropped) == (is_in_order and @is_dropped)
  claim (result is :unsent) == (is_in_order and not @is_dropped and @claimed < @amount)
  claim (result is :sent) == (not @is_dropped and @credited < @claimed and @claimed == @amount)
  claim (result is :settled) == (not @is_dropped and @credited == @amount and @claimed == @amount)

  if @claimed > @amount { return :overstated }
  if @credited > @claimed { return :overpaid }
  if @is_dropped { return :dropped }
  if @amount > @claimed { return :unsent }
  if @claimed > @credited { :sent } else { :settled }
}

// Returns the change in this claim's line of a new letter, or none if it gets no line.
pub fn Standing.change(self, is_chosen: Bool) -> Money? {
  claim (result is not none)
    == (@amount < @claimed or (@amount > @claimed and is_chosen and not @is_dropped))
  claim if result is some(change) { @claimed + change == @amount }

  // Whatever the letter chose, the mill is then asked for no more than the delivery justifies.
  claim @claimed + (result else 0) <= @amount

  change = @amount - @claimed
  if change < 0 or (change > 0 and is_chosen and not @is_dropped) { change } else { none }
}

// A negative credit is our refund.
pub fn Standing.takes_credit(self, credit: Money) -> Bool {
  claim result == (0 <= @credited.units + credit.units <= @most_claimed.units)

  // The credit may be of any size, so adding it could overflow.
  -@credited <= credit <= @most_claimed - @credited
}

// Returns the part of the credit that lowers the cost of the paper used so far.
pub fn Standing.credit_on_used(self, used_g: Size, billed_g: Size) -> Money {
  require used_g <= billed_g and billed_g > 0

  spec counted = min(@credited.units, @amount.units)
  claim result.units * billed_g <= counted * used_g < (result.units + 1) * billed_g

  // A mill never looks cheaper for money that it hasn't paid or is owed back, or for paper in
  // store.
  claim 0 <= result <= @credited and result <= @amount
  claim if used_g == 0 { result == 0 }

  cents = min(@credited.units, @amount.units).mul_div(used_g, billed_g, :floor)
  Money.units(cents else panic("a share is no more than the whole"))
}

test "a credit of any size is weighed without overflowing" {
  paid = Standing { amount: 5, claimed: 5, most_claimed: 7, credited: 5, is_dropped: false }
  expect paid.takes_credit(2) and paid.takes_credit(-5)
  expect not paid.takes_credit(each(2.01, -5.01))
  expect not paid.takes_credit(Money.units(each(Int.min_value(), Int.max_value())))
}
