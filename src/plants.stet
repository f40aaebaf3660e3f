// The printing plants.
import error
import json { Json }
import sql { Row }
import server/db { Page, Tx }
import server/http { Created, SignedIn, Staff }
import server/row_ids { Id }
import server/verbs { Verbs }
import ./access { Plants }
import ./press { Press }
import ./wire { Name, Paging }

pub fn add_routes(edit router: http.Router<Text>) {
  router.read("GET /plants", list_plants)
  router.change("POST /plants", add_plant)
}

data NewPlant is Json { name: Name, press: Press }
pub data Plant is Json, Row { id: Id<Plants>, name: Text, press: Press }

pub fn find(edit tx: Tx, id: Int) -> Plant {
  tx.find<Plant>(access.plants(), id) else fail error.not_found("there's no such plant")
}

fn list_plants(_: SignedIn<Text>, paging: Paging) -> Page<Plant> {
  db.page<Plant>(access.plants(), "id", paging.page())
}

fn add_plant(admin: Staff<Text>, edit tx: Tx, new: NewPlant) -> Created<Plant> {
  Press { page_width_mm, cutoff_mm, pages_across, stub_mm } = new.press
  plant = tx.execute_one<Plant>("""
    insert into {access.plants_for(admin)} (name, page_width_mm, cutoff_mm, pages_across, stub_mm)
    values ({new.name}, {page_width_mm}, {cutoff_mm}, {pages_across}, {stub_mm})
    on conflict (name) do nothing returning *
    """)
    else fail error.conflict("another plant has that name", code: "name_taken")
  Created(plant)
}
