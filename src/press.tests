const sample = Press { page_width_mm: 400, cutoff_mm: 500, pages_across: 4, stub_mm: 100_000 }

expect sample.pages_on_web(1_600) == 8 and sample.pages_on_web(400) == 2
expect sample.pages_on_web(each(399, 1_601, 2_000)) is none
expect sample.pages_from(1_499, 1_600) == 16
expect sample.length_for(17, 1_600) == 1_500

test "the length for some pages is the shortest that gives them" (press: Press, pages: PageCount) {
  width = press.page_width_mm * press.pages_across
  length = press.length_for(pages, width) else panic("that's its full width")
  expect press.pages_from(length, width) is some(given) and given >= pages
  if length > 0 {
    expect press.pages_from(length - 1, width) is some(fewer) and fewer < pages
  }
}

expect sample.web_widths(2) == [400]
expect sample.web_widths(16) == [1_600, 1_600]
expect sample.web_widths(22) == [1_600, 1_600, 1_200]

expect sample.length_to_run(1_000, spare: 50, good: 0, spoiled: 0) == 525_000
expect sample.length_to_run(1_000, spare: 50, good: 900, spoiled: 80) == 50_000
expect sample.length_to_run(1_000, spare: 50, good: 1_000, spoiled: 0) == 0

expect sample.usable_length(101_499) == 1_000 and sample.usable_length(99_000) == 0
