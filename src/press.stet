// How a plant's press turns a web of paper into pages.
import json { Json }
import sql { Row }
import ./paper { Length, Width }

pub type PageWidth = Int where 100 <= it <= 625
pub type Cutoff = Int where 100 <= it <= 2_000
pub type PagesAcross = Int where 1 <= it <= 8
pub type Stub = Int where 0 <= it <= 10_000_000

pub data Press is Json, Row {
  page_width_mm: PageWidth,
  cutoff_mm: Cutoff,          // The length of web that one copy takes.
  pages_across: PagesAcross,  // How many pages fit side by side on its widest web.
  stub_mm: Stub,              // The length next to a reel's core that it can't run.
}

pub type PageCount = Int where 0 <= it <= 10_000_000_000

// Returns the pages that a web of this width puts in each copy, counting both of its sides. Returns
// none if the press can't run that width.
pub fn Press.pages_on_web(self, width: Width) -> Int? {
  claim if result is some(pages) {
    pages * @page_width_mm == 2 * width and 2 <= pages <= 2 * @pages_across
  }

  across = width / @page_width_mm
  if width % @page_width_mm != 0 or across > @pages_across { return none }
  2 * across
}

// Only whole copies count. Returns none if the press can't run that width.
pub fn Press.pages_from(self, length: Length, width: Width) -> Int? {
  length / @cutoff_mm * try @pages_on_web(width)
}

// Returns the shortest web that gives these pages, or none if the press can't run that width.
pub fn Press.length_for(self, pages: PageCount, width: Width) -> Length? {
  pages.ceil_div(try @pages_on_web(width)) * @cutoff_mm
}
