// What a mill's paper gave for its money.
import json { Json }
import ./terms { Money, Price }

// The billed weight of the paper that has left the reels, whether it was printed or wasted.
pub data Usage { billed_g: Size, price_per_tonne: Price }

// The pages and the area of good copies that were printed in editions of one size.
pub data Output { edition_pages: Int, good_pages: Size, good_mm2: Int }

type Fine = Decimal(4)

// A ratio is none until there's something to divide by.
pub data Yield is Json {
  used_g: Int,
  cost: Money,
  net_cost: Money,
  good_pages: Int,
  good_copies: Fine,
  pages_per_tonne: Int?,
  good_m2_per_tonne: Int?,
  cost_per_good_copy: Fine?,
  net_cost_per_good_copy: Fine?,
  cost_per_thousand_pages: Fine?,
}

pub type TooLarge {}

// `credits` has the part of each delivery's credit that's for the paper in `usages`.
pub fn work_out(usages: [Usage], outputs: [Output], credits: [Money]) -> Yield {
  var used_g = 0, cost: Money = 0
  for usage in usages {
    used_g += usage.billed_g
    value = terms.value_of(usage.billed_g, usage.price_per_tonne) else fail TooLarge {}
    cost = cost.checked_add(value) else fail TooLarge {}
  }

  // A web of 8 pages in an edition of 32 made a quarter of each copy.
  var good_pages = 0, good_mm2 = 0, good_copies: Fine = 0
  for output in outputs {
    good_pages += output.good_pages
    good_mm2 = good_mm2.checked_add(output.good_mm2) else fail TooLarge {}
    good_copies += Fine.from_ratio(output.good_pages, output.edition_pages, :half_even)
      else fail TooLarge {}
  }

  net_cost = cost - credits.sum()
  fine_cost = Fine.from_decimal(cost, :half_even) else fail TooLarge {}
  Yield {
    used_g,
    cost,
    net_cost,
    good_pages,
    good_copies,
    pages_per_tonne: ratio(good_pages, terms.grams_per_tonne, used_g),
    good_m2_per_tonne: ratio(good_mm2, 1, used_g),  // A mm² to the gram is a m² to the tonne.
    cost_per_good_copy: per_copy(cost, good_copies),
    net_cost_per_good_copy: per_copy(net_cost, good_copies),
    cost_per_thousand_pages: ratio(fine_cost.units, 1_000, good_pages).map(n => Fine.units(n)),
  }
}

fn per_copy(cost: Money, copies: Fine) -> Fine? {
  fine_cost = Fine.from_decimal(cost, :half_even) else fail TooLarge {}
  ratio(fine_cost.units, Fine(1).units, copies.units).map(n => Fine.units(n))
}

fn ratio(amount: Int, times: Int, divisor: Int) -> Int? {
  if divisor == 0 { return none }
  some(amount.mul_div(times, divisor, :half_even) else fail TooLarge {})
}

test "each order counts at its own price, and each edition by its share of the pages" {
  usages = [
    Usage { billed_g: 1_000_000, price_per_tonne: 600 },
    Usage { billed_g: 500_000, price_per_tonne: 700 },
  ]
  outputs = [
    Output { edition_pages: 32, good_pages: 160_000, good_mm2: 16_000_000_000 },
    Output { edition_pages: 8, good_pages: 140_000, good_mm2: 14_000_000_000 },
  ]
  expect work_out(usages, outputs, [40, 10]) == Yield {
    used_g: 1_500_000,
    cost: 950,
    net_cost: 900,
    good_pages: 300_000,
    good_copies: 22_500,
    pages_per_tonne: 200_000,
    good_m2_per_tonne: 20_000,
    cost_per_good_copy: 0.0422,
    net_cost_per_good_copy: 0.04,
    cost_per_thousand_pages: 3.1667,
  }
}

test "paper that was all wasted yields no pages, and has no cost per copy" {
  wasted = work_out([Usage { billed_g: 1_000, price_per_tonne: 600 }], [], [])
  expect wasted.pages_per_tonne == 0 and wasted.cost_per_good_copy is none
  expect work_out([], [], []).pages_per_tonne is none
}

test "half a square meter to the tonne is rounded to the even figure" {
  used = [Usage { billed_g: 2, price_per_tonne: 600 }]
  printed = [Output { edition_pages: 2, good_pages: 2, good_mm2: each(3, 5) }]
  expect work_out(used, printed, []).good_m2_per_tonne == 2
}
