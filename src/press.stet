// How a plant's press turns a web of paper into pages.
import json { Json }
import sql { Row }
import ./paper { Length, Width }

pub type PageWidth = Int where 100 <= it <= 625
pub type Cutoff = Int where 100 <= it <= 2_000
pub type PagesAcross = Int where 1 <= it <= 8
pub type Stub = Int where 0 <= it <= 10_000_000

pub data Press is Json, Row {
  page_width_mm: PageWidth,
  cutoff_mm: Cutoff,          // The length of web that one copy takes.
  pages_across: PagesAcross,  // How many pages fit side by side on its widest web.
  stub_mm: Stub,              // The length next to a reel's core that it can't run.
}

pub type PageCount = Int where 0 <= it <= 10_000_000_000

// Returns the pages that a web of this width puts in each copy, counting both of its sides. Returns
// none if the press can't run that width.
pub fn Press.pages_on_web(self, width: Width) -> Int? {
  claim if result is some(pages) {
    pages * @page_width_mm == 2 * width and 2 <= pages <= 2 * @pages_across
  }

  across = width / @page_width_mm
  if width % @page_width_mm != 0 or across > @pages_across { return none }
  2 * across
}

// Only whole copies count. Returns none if the press can't run that width.
pub fn Press.pages_from(self, length: Length, width: Width) -> Int? {
  length / @cutoff_mm * try @pages_on_web(width)
}

// Returns the shortest web that gives these pages, or none if the press can't run that width.
pub fn Press.length_for(self, pages: PageCount, width: Width) -> Length? {
  pages.ceil_div(try @pages_on_web(width)) * @cutoff_mm
}

// Each leaf has two sides, so the number is even.
pub type EditionPages = Int where 2 <= it <= 200 and it % 2 == 0

// Returns the width of each web that an edition runs on. They're full, but for a narrower last one.
pub fn Press.web_widths(self, pages: EditionPages) -> List<Width> {
  claim 2 * result.sum() == pages * @page_width_mm
  claim every width in result { @pages_on_web(width) is not none }

  var widths = List<Width>(), leaves = pages / 2
  while leaves > 0 {
    invariant 2 * widths.sum() + 2 * leaves * @page_width_mm == pages * @page_width_mm

    across = min(leaves, @pages_across)
    widths.push(across * @page_width_mm)
    leaves -= across
  }

  widths
}

pub type Copies = Int where 0 <= it <= 10_000_000

// Returns the length that a web still has to run: the copies that are wanted, and what's left of
// the spare ones that were allowed for spoilage.
pub fn Press.length_to_run(
  self,
  wanted: Copies,
  spare: Copies,
  good: Size,
  spoiled: Size,
) -> Length {
  claim result >= (wanted - good) * @cutoff_mm
  claim result
    == if good >= wanted { 0 } else { (wanted - good + max(spare - spoiled, 0)) * @cutoff_mm }

  if good >= wanted { return 0 }
  (wanted - good + max(spare - spoiled, 0)) * @cutoff_mm
}

// Returns the part of a reel's length that can become whole copies.
pub fn Press.usable_length(self, remaining: Length) -> Length {
  claim result % @cutoff_mm == 0
  claim result <= max(remaining - @stub_mm, 0) < result + @cutoff_mm

  max(remaining - @stub_mm, 0) / @cutoff_mm * @cutoff_mm
}
