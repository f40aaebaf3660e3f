const sample = Press { page_width_mm: 400, cutoff_mm: 500, pages_across: 4, stub_mm: 100_000 }

expect sample.pages_on_web(1_600) == 8 and sample.pages_on_web(400) == 2
expect sample.pages_on_web(each(399, 1_601, 2_000)) is none
expect sample.pages_from(1_499, 1_600) == 16
expect sample.length_for(17, 1_600) == 1_500

test "the length for some pages is the shortest that gives them" (press: Press, pages: PageCount) {
  width = press.page_width_mm * press.pages_across
  length = press.length_for(pages, width) else panic("that's its full width")
  expect press.pages_from(length, width) is some(given) and given >= pages
  if length > 0 {
    expect press.pages_from(length - 1, width) is some(fewer) and fewer < pages
  }
}
