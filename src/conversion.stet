// Converts among weight, length and pages, for one plant's press.
import error
import json { Json }
import server/db { Tx }
import server/http { SignedIn }
import server/verbs { Verbs }
import ./paper { Grammage, Length, Weight, Width }
import ./plants
import ./press { PageCount }

pub fn add_routes(edit router: http.Router<Text>) {
  router.query("GET /plants/:plant/conversion", convert)
}

data Question is http.Query {
  width_mm: Width,
  gsm: Grammage,
  weight_g: Weight?,
  length_mm: Length?,
  pages: PageCount?,
}

data Answer is Json { weight_g: Int, length_mm: Int, pages: Int }

fn convert(_: SignedIn<Text>, edit tx: Tx, plant: Int, asked: Question) -> Answer {
  machine = plants.find(edit tx, plant).press
  Question { width_mm, gsm, .. } = asked
  length_mm = match (asked.weight_g, asked.length_mm, asked.pages) {
    (some(grams), none, none) => paper.length_of(grams, width_mm, gsm)
    (none, some(length), none) => length
    (none, none, some(pages)) => machine.length_for(pages, width_mm) else fail wrong_width()
    else => fail error.bad_request("give just one of weight_g, length_mm and pages")
  }

  Answer {
    weight_g: paper.weight_of(length_mm, width_mm, gsm),
    length_mm,
    pages: machine.pages_from(length_mm, width_mm) else fail wrong_width(),
  }
}

fn wrong_width() -> error.Error {
  error.bad_request("this plant's press can't run that width", code: "wrong_width")
}
