// The rules that the database checks at every commit, whichever program writes, by subject. Those
// that a column, a key or an index can state are with their tables, in database.stet.
//
// Each of these is a migration that has run, so never edit one. To change a rule, add another under
// a new name, drop the old one in database.stet's list, and move it to dropped_rules.stet.
import server/db
import server/db_rules

// ## A reel's account

pub const grams_add_up = db_rules.always(
  "grams_add_up",
  "reel",
  "gross_g = remaining_g + (select coalesce(sum(grams), 0) from entry where reel_id = reel.id)",
)

// A reel's stored figures follow from its receipt and its diameter.
pub const check_reel = db.step(
  "check_reel",
  """
    alter table reel add constraint remaining_fits_diameter check (
      diameter_mm between core_diameter_mm and full_diameter_mm
      and remaining_g = (gross_g - wrapper_g - core_g)
        * (diameter_mm - core_diameter_mm) * (diameter_mm + core_diameter_mm)
        / ((full_diameter_mm - core_diameter_mm) * (full_diameter_mm + core_diameter_mm))
      and remaining_mm = length_mm
        * (diameter_mm - core_diameter_mm) * (diameter_mm + core_diameter_mm)
        / ((full_diameter_mm - core_diameter_mm) * (full_diameter_mm + core_diameter_mm))
    ) not valid
    """,
)

pub const validate_reel =
  db.step("validate_reel", "alter table reel validate constraint remaining_fits_diameter")

pub const receipt_is_final = db_rules.on_update(
  "receipt_is_final",
  "reel",
  """
    (new.plant_id, new.delivery_id, new.width_mm, new.gross_g, new.wrapper_g, new.core_g,
      new.length_mm, new.full_diameter_mm, new.core_diameter_mm)
    = (old.plant_id, old.delivery_id, old.width_mm, old.gross_g, old.wrapper_g, old.core_g,
      old.length_mm, old.full_diameter_mm, old.core_diameter_mm)
    """,
)

pub const check_entry = db.step(
  "check_entry",
  """
    alter table entry add constraint kind_is_named check (kind in (
      'good_copies', 'wrapper', 'core', 'transit_damage', 'storage_damage', 'pressroom_damage',
      'startup', 'reel_change', 'web_break', 'print_fault', 'paper_fault', 'stub', 'unexplained'
    )) not valid
    """,
)

pub const validate_entry =
  db.step("validate_entry", "alter table entry validate constraint kind_is_named")

pub const entry_is_final = db_rules.on_update("entry_is_final", "entry", "false")

pub const entry_goes_only_with_its_reel = db_rules.on_delete(
  "entry_goes_only_with_its_reel",
  "entry",
  "not exists (select 1 from reel where id = old.reel_id)",
)

// What the pressroom printed or wasted is never forgotten, even with its reel. Otherwise that
// reel could be received again, and the loss put down to transit.
pub const pressroom_entry_is_kept = db_rules.on_delete(
  "pressroom_entry_is_kept",
  "entry",
  "old.kind in ('wrapper', 'core', 'transit_damage', 'storage_damage', 'stub', 'unexplained')",
)

// ## Transit damage

// Transit can be blamed only for all that's missing from a reel which has never been mounted,
// and has no other history than being measured as full or having a tear noted in transit.
pub const transit_damage_is_the_first_loss = db_rules.on_insert(
  "transit_damage_is_the_first_loss",
  "entry",
  """
    new.kind <> 'transit_damage' or new.grams <= 0 or (
      new.grams = (select gross_g - wrapper_g - core_g - remaining_g from reel where id = new.reel_id)
      and not exists (select 1 from mounting where reel_id = new.reel_id)
      and not exists (
        select 1 from entry other
        where other.reel_id = new.reel_id and other.id <> new.id
          and other.kind not in ('wrapper', 'core')
          and (other.kind not in ('transit_damage', 'unexplained') or other.grams <> 0)))
    """,
)

// Before that rule, noting a tear opened its reel. This put the older ones right.
pub const leave_noted_tears_unopened = db.step(
  "leave_noted_tears_unopened",
  """
    update reel set is_unopened = true
    where id in (select reel_id from entry where kind = 'transit_damage')
      and not exists (select 1 from mounting where reel_id = reel.id)
      and not exists (
        select 1 from entry
        where reel_id = reel.id and kind not in ('wrapper', 'core')
          and (kind not in ('transit_damage', 'unexplained') or grams <> 0))
    """,
)

// No more can be taken back than was put down to transit.
pub const transit_damage_is_not_negative = db_rules.on_insert(
  "transit_damage_is_not_negative",
  "entry",
  """
    new.kind <> 'transit_damage'
      or (select sum(grams) from entry where reel_id = new.reel_id and kind = 'transit_damage') >= 0
    """,
)

// Paper that's put down to transit is never also on the reel, where the plant could use or waste
// it.
pub const transit_damage_is_off_the_reel = db_rules.always(
  "transit_damage_is_off_the_reel",
  "reel",
  """
    gross_g - wrapper_g - core_g - remaining_g >= (
      select coalesce(sum(grams), 0) from entry
      where reel_id = reel.id and kind = 'transit_damage')
    """,
)

// Before that rule began, this corrected older rows by the largest that their reel had been since
// its report.
pub const take_back_transit_paper_that_was_found = db.step(
  "take_back_transit_paper_that_was_found",
  """
    insert into entry (plant_id, reel_id, kind, grams, diameter_mm, recorded_by)
    select reel.plant_id, reel.id, side.kind, side.sign * found.grams, reel.diameter_mm, 1
    from (
      select reel_id, min(id) as first_id, sum(grams) as grams from entry
      where kind = 'transit_damage' group by reel_id) blamed
    join reel on reel.id = blamed.reel_id,
    lateral (
      select max(diameter_mm) as mm from entry
      where reel_id = reel.id and id >= blamed.first_id) largest,
    lateral (select gross_g - wrapper_g - core_g as grams) paper,
    lateral (
      select blamed.grams - paper.grams
        + paper.grams * (largest.mm - core_diameter_mm) * (largest.mm + core_diameter_mm)
          / ((full_diameter_mm - core_diameter_mm) * (full_diameter_mm + core_diameter_mm))
        as grams) found,
    (values ('transit_damage', -1), ('unexplained', 1)) side (kind, sign)
    where found.grams > 0
    """,
)

// Nor is paper that's put down to transit also in copies or other waste, which would show as a
// negative unexplained difference.
pub const transit_damage_is_not_counted_twice = db_rules.always(
  "transit_damage_is_not_counted_twice",
  "reel",
  """
    (select coalesce(sum(grams), 0) from entry
      where reel_id = reel.id and kind = 'transit_damage') = 0
    or (select coalesce(sum(grams), 0) from entry
      where reel_id = reel.id and kind = 'unexplained') >= 0
    """,
)

// Before that rule began, this corrected older rows by the difference that they then had.
pub const take_back_transit_paper_that_was_counted = db.step(
  "take_back_transit_paper_that_was_counted",
  """
    insert into entry (plant_id, reel_id, kind, grams, diameter_mm, recorded_by)
    select reel.plant_id, reel.id, side.kind, side.sign * found.grams, reel.diameter_mm, 1
    from (
      select reel_id, least(
        sum(case kind when 'transit_damage' then grams else 0 end),
        -sum(case kind when 'unexplained' then grams else 0 end)) as grams
      from entry group by reel_id) found
    join reel on reel.id = found.reel_id,
    (values ('transit_damage', -1), ('unexplained', 1)) side (kind, sign)
    where found.grams > 0
    """,
)
