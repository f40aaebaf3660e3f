// How a plant's press turns a web of paper into pages.
import json { Json }
import sql { Row }

pub type PageWidth = Int where 100 <= it <= 625
pub type Cutoff = Int where 100 <= it <= 2_000
pub type PagesAcross = Int where 1 <= it <= 8
pub type Stub = Int where 0 <= it <= 10_000_000

pub data Press is Json, Row {
  page_width_mm: PageWidth,
  cutoff_mm: Cutoff,          // The length of web that one copy takes.
  pages_across: PagesAcross,  // How many pages fit side by side on its widest web.
  stub_mm: Stub,              // The length next to a reel's core that it can't run.
}
