// The rules that the database checks at every commit, whichever program writes, by subject. Those
// that a column, a key or an index can state are with their tables, in database.stet.
//
// Each of these is a migration that has run, so never edit one. To change a rule, add another under
// a new name, drop the old one in database.stet's list, and move it to dropped_rules.stet.
import server/db
import server/db_rules

// ## A reel's account

pub const grams_add_up = db_rules.always(
  "grams_add_up",
  "reel",
  "gross_g = remaining_g + (select coalesce(sum(grams), 0) from entry where reel_id = reel.id)",
)

// A reel's stored figures follow from its receipt and its diameter.
pub const check_reel = db.step(
  "check_reel",
  """
    alter table reel add constraint remaining_fits_diameter check (
      diameter_mm between core_diameter_mm and full_diameter_mm
      and remaining_g = (gross_g - wrapper_g - core_g)
        * (diameter_mm - core_diameter_mm) * (diameter_mm + core_diameter_mm)
        / ((full_diameter_mm - core_diameter_mm) * (full_diameter_mm + core_diameter_mm))
      and remaining_mm = length_mm
        * (diameter_mm - core_diameter_mm) * (diameter_mm + core_diameter_mm)
        / ((full_diameter_mm - core_diameter_mm) * (full_diameter_mm + core_diameter_mm))
    ) not valid
    """,
)

pub const validate_reel =
  db.step("validate_reel", "alter table reel validate constraint remaining_fits_diameter")

pub const receipt_is_final = db_rules.on_update(
  "receipt_is_final",
  "reel",
  """
    (new.plant_id, new.delivery_id, new.width_mm, new.gross_g, new.wrapper_g, new.core_g,
      new.length_mm, new.full_diameter_mm, new.core_diameter_mm)
    = (old.plant_id, old.delivery_id, old.width_mm, old.gross_g, old.wrapper_g, old.core_g,
      old.length_mm, old.full_diameter_mm, old.core_diameter_mm)
    """,
)

pub const check_entry = db.step(
  "check_entry",
  """
    alter table entry add constraint kind_is_named check (kind in (
      'good_copies', 'wrapper', 'core', 'transit_damage', 'storage_damage', 'pressroom_damage',
      'startup', 'reel_change', 'web_break', 'print_fault', 'paper_fault', 'stub', 'unexplained'
    )) not valid
    """,
)

pub const validate_entry =
  db.step("validate_entry", "alter table entry validate constraint kind_is_named")

pub const entry_is_final = db_rules.on_update("entry_is_final", "entry", "false")

pub const entry_goes_only_with_its_reel = db_rules.on_delete(
  "entry_goes_only_with_its_reel",
  "entry",
  "not exists (select 1 from reel where id = old.reel_id)",
)

// What the pressroom printed or wasted is never forgotten, even with its reel. Otherwise that
// reel could be received again, and the loss put down to transit.
pub const pressroom_entry_is_kept = db_rules.on_delete(
  "pressroom_entry_is_kept",
  "entry",
  "old.kind in ('wrapper', 'core', 'transit_damage', 'storage_damage', 'stub', 'unexplained')",
)

// ## Transit damage

// Transit can be blamed only for all that's missing from a reel which has never been mounted,
// and has no other history than being measured as full or having a tear noted in transit. The
// database can't know where such a reel was really torn, and this doesn't look at older entries.
pub const transit_damage_is_the_first_loss = db_rules.on_insert(
  "transit_damage_is_the_first_loss",
  "entry",
  """
    new.kind <> 'transit_damage' or new.grams <= 0 or (
      new.grams = (select gross_g - wrapper_g - core_g - remaining_g from reel where id = new.reel_id)
      and not exists (select 1 from mounting where reel_id = new.reel_id)
      and not exists (
        select 1 from entry other
        where other.reel_id = new.reel_id and other.id <> new.id
          and other.kind not in ('wrapper', 'core')
          and (other.kind not in ('transit_damage', 'unexplained') or other.grams <> 0)))
    """,
)

// Before that rule, noting a tear opened its reel. This put the older ones right.
pub const leave_noted_tears_unopened = db.step(
  "leave_noted_tears_unopened",
  """
    update reel set is_unopened = true
    where id in (select reel_id from entry where kind = 'transit_damage')
      and not exists (select 1 from mounting where reel_id = reel.id)
      and not exists (
        select 1 from entry
        where reel_id = reel.id and kind not in ('wrapper', 'core')
          and (kind not in ('transit_damage', 'unexplained') or grams <> 0))
    """,
)

// No more can be taken back than was put down to transit.
pub const transit_damage_is_not_negative = db_rules.on_insert(
  "transit_damage_is_not_negative",
  "entry",
  """
    new.kind <> 'transit_damage'
      or (select sum(grams) from entry where reel_id = new.reel_id and kind = 'transit_damage') >= 0
    """,
)

// Paper that's put down to transit is never also on the reel, where the plant could use or waste
// it.
pub const transit_damage_is_off_the_reel = db_rules.always(
  "transit_damage_is_off_the_reel",
  "reel",
  """
    gross_g - wrapper_g - core_g - remaining_g >= (
      select coalesce(sum(grams), 0) from entry
      where reel_id = reel.id and kind = 'transit_damage')
    """,
)

// Before that rule began, this corrected older rows by the largest that their reel had been since
// its report.
pub const take_back_transit_paper_that_was_found = db.step(
  "take_back_transit_paper_that_was_found",
  """
    insert into entry (plant_id, reel_id, kind, grams, diameter_mm, recorded_by)
    select reel.plant_id, reel.id, side.kind, side.sign * found.grams, reel.diameter_mm, 1
    from (
      select reel_id, min(id) as first_id, sum(grams) as grams from entry
      where kind = 'transit_damage' group by reel_id) blamed
    join reel on reel.id = blamed.reel_id,
    lateral (
      select max(diameter_mm) as mm from entry
      where reel_id = reel.id and id >= blamed.first_id) largest,
    lateral (select gross_g - wrapper_g - core_g as grams) paper,
    lateral (
      select blamed.grams - paper.grams
        + paper.grams * (largest.mm - core_diameter_mm) * (largest.mm + core_diameter_mm)
          / ((full_diameter_mm - core_diameter_mm) * (full_diameter_mm + core_diameter_mm))
        as grams) found,
    (values ('transit_damage', -1), ('unexplained', 1)) side (kind, sign)
    where found.grams > 0
    """,
)

// Nor is paper that's put down to transit also in copies or other waste, which would show as a
// negative unexplained difference.
pub const transit_damage_is_not_counted_twice = db_rules.always(
  "transit_damage_is_not_counted_twice",
  "reel",
  """
    (select coalesce(sum(grams), 0) from entry
      where reel_id = reel.id and kind = 'transit_damage') = 0
    or (select coalesce(sum(grams), 0) from entry
      where reel_id = reel.id and kind = 'unexplained') >= 0
    """,
)

// Before that rule began, this corrected older rows by the difference that they then had.
pub const take_back_transit_paper_that_was_counted = db.step(
  "take_back_transit_paper_that_was_counted",
  """
    insert into entry (plant_id, reel_id, kind, grams, diameter_mm, recorded_by)
    select reel.plant_id, reel.id, side.kind, side.sign * found.grams, reel.diameter_mm, 1
    from (
      select reel_id, least(
        sum(case kind when 'transit_damage' then grams else 0 end),
        -sum(case kind when 'unexplained' then grams else 0 end)) as grams
      from entry group by reel_id) found
    join reel on reel.id = found.reel_id,
    (values ('transit_damage', -1), ('unexplained', 1)) side (kind, sign)
    where found.grams > 0
    """,
)

// ## A reel's length and a tenth

// No write raises a reel's copies past its length and a tenth. Older reels may be past that
// already, so these look at what changes, and let such a reel's total stay or fall.
pub const new_copies_fit_the_reel = db_rules.on_insert(
  "new_copies_fit_the_reel",
  "mounting",
  """
    new.good_copies + new.startup + new.reel_change + new.web_break + new.print_fault
      + new.paper_fault = 0
    or (select sum(good_copies + startup + reel_change + web_break + print_fault + paper_fault)
        from mounting where reel_id = new.reel_id)
      * (select cutoff_mm from plant where id = new.plant_id) * 10
      <= (select length_mm from reel where id = new.reel_id) * 11
    """,
)

pub const raised_copies_fit_the_reel = db_rules.on_update(
  "raised_copies_fit_the_reel",
  "mounting",
  """
    (new.reel_id = old.reel_id
      and new.good_copies + new.startup + new.reel_change + new.web_break + new.print_fault
        + new.paper_fault
      <= old.good_copies + old.startup + old.reel_change + old.web_break + old.print_fault
        + old.paper_fault)
    or (select sum(good_copies + startup + reel_change + web_break + print_fault + paper_fault)
        from mounting where reel_id = new.reel_id)
      * (select cutoff_mm from plant where id = new.plant_id) * 10
      <= (select length_mm from reel where id = new.reel_id) * 11
    """,
)

// A reel's copies and the paper that's left on it come to no more than its length and a tenth.
pub const copies_and_paper_left_fit_the_reel = db_rules.always(
  "copies_and_paper_left_fit_the_reel",
  "reel",
  """
    (remaining_mm + (select cutoff_mm from plant where id = reel.plant_id) * (
      select coalesce(sum(good_copies + startup + reel_change + web_break + print_fault + paper_fault), 0)
      from mounting where reel_id = reel.id)) * 10 <= length_mm * 11
    or exists (select 1 from overcounted_reel where reel_id = reel.id)
    """,
)

// Older reels may be past that already. A dismount changes two rows, so no rule can tell whether it
// raised such a reel's sum, and they're listed here and left out.
pub const create_overcounted_reel = db.step(
  "create_overcounted_reel",
  """
    create table overcounted_reel (reel_id bigint primary key references reel);
    insert into overcounted_reel
    select reel.id
    from reel join plant on plant.id = reel.plant_id join (
      select reel_id,
        sum(good_copies + startup + reel_change + web_break + print_fault + paper_fault) as copies
      from mounting group by reel_id) run on run.reel_id = reel.id
    where (run.copies * plant.cutoff_mm + reel.remaining_mm) * 10 > reel.length_mm * 11
    """,
)

// ## Editions

pub const webs_hold_the_pages = db_rules.always(
  "webs_hold_the_pages",
  "edition",
  """
    (select sum(web.pages) = edition.pages
        and bool_and(2 * web.width_mm = web.pages * plant.page_width_mm)
      from web, plant where web.edition_id = edition.id and plant.id = edition.plant_id)
    """,
)

// What a web needs follows from its edition, its press and the copies that it has run.
pub const needed_length_fits_counts = db_rules.always(
  "needed_length_fits_counts",
  "web",
  """
    good_copies = (select coalesce(sum(good_copies), 0) from mounting where web_id = web.id)
    and needed_mm = (select cutoff_mm from plant where id = web.plant_id) * (
      select case when web.good_copies >= edition.copies then 0 else
        edition.copies - web.good_copies + greatest(0, edition.spare_copies - (
          select coalesce(sum(startup + reel_change + web_break + print_fault + paper_fault), 0)
          from mounting where mounting.web_id = web.id))
      end
      from edition where edition.id = web.edition_id)
    """,
)

pub const printed_when_no_web_needs_paper = db_rules.always(
  "printed_when_no_web_needs_paper",
  "edition",
  """
    status = 'closed' or (status = 'printed')
      = not exists (select 1 from web where edition_id = edition.id and needed_mm > 0)
    """,
)

pub const closed_is_final = db_rules.on_update(
  "closed_is_final",
  "edition",
  "old.status <> 'closed' or new.status = 'closed'",
)

// ## Assignments

pub const assigned_width_fits = db_rules.always(
  "assigned_width_fits",
  "assignment",
  """
    (select width_mm from reel where id = assignment.reel_id)
      = (select width_mm from web where id = assignment.web_id)
    """,
)

pub const assigned_length_is_enough = db_rules.always(
  "assigned_length_is_enough",
  "web",
  """
    (select coalesce(sum(length_mm), 0) from assignment where web_id = web.id)
      = case (select status from edition where id = web.edition_id)
        when 'assigned' then needed_mm else 0 end
    """,
)

// Only whole copies above the press's stub can be promised.
pub const assigned_paper_can_run = db_rules.always(
  "assigned_paper_can_run",
  "reel",
  """
    (select coalesce(sum(length_mm), 0) from assignment where reel_id = reel.id) <= (
      select greatest(reel.remaining_mm - plant.stub_mm, 0) / plant.cutoff_mm * plant.cutoff_mm
      from plant where plant.id = reel.plant_id)
    """,
)

// Other webs can count on what a mounted reel's own won't need, even while that's short and
// holds nothing. If it holds anything, it runs that reel first.
pub const mounted_reel_keeps_what_its_web_needs = db_rules.always(
  "mounted_reel_keeps_what_its_web_needs",
  "mounting",
  """
    dismounted_at is not null
    or not exists (
      select 1 from assignment where reel_id = mounting.reel_id and web_id <> mounting.web_id)
    or (select needed_mm from web where id = mounting.web_id) = (
      select coalesce(sum(length_mm), 0) from assignment
      where reel_id = mounting.reel_id and web_id = mounting.web_id)
    or (not exists (select 1 from assignment where web_id = mounting.web_id)
      and (select needed_mm from web where id = mounting.web_id)
        + (select sum(length_mm) from assignment where reel_id = mounting.reel_id)
        <= (select remaining_mm from reel where id = mounting.reel_id)
          - (select stub_mm from plant where id = mounting.plant_id))
    """,
)

// ## Claims, letters and credit notes

// A claim is worked out from its delivery's weighing. This multiplies by 1e-8 since that's exact,
// where dividing would round.
pub const weighing_fits_receipts = db_rules.always(
  "weighing_fits_receipts",
  "delivery",
  """
    (select sum(reel.gross_g - reel.wrapper_g - reel.core_g) = delivery.paper_g
        and sum(ceil(reel.length_mm * reel.width_mm * terms.gsm * 100 * 1e-8)) = delivery.ordered_g
        and sum(ceil(
          reel.length_mm * reel.width_mm * terms.gsm * (100 + terms.tolerance_percent) * 1e-8
        )) = delivery.allowed_g
      from reel, paper_order terms
      where reel.delivery_id = delivery.id and terms.id = delivery.order_id)
    """,
)

// A document never changes. Its count keeps lines from being added, and its lines keep it from
// being deleted.
pub const letter_is_final = db_rules.on_update("letter_is_final", "letter", "false")

pub const letter_line_is_final = db_rules.on_update("letter_line_is_final", "letter_line", "false")

pub const letter_line_is_kept = db_rules.on_delete("letter_line_is_kept", "letter_line", "false")

pub const letter_has_its_lines = db_rules.always(
  "letter_has_its_lines",
  "letter",
  """
    (select count(*) = letter.line_count and sum(change) = letter.total
      from letter_line where letter_id = letter.id)
    """,
)

pub const credit_note_is_final = db_rules.on_update("credit_note_is_final", "credit_note", "false")

pub const credit_line_is_final = db_rules.on_update("credit_line_is_final", "credit_line", "false")

pub const credit_line_is_kept = db_rules.on_delete("credit_line_is_kept", "credit_line", "false")

pub const credit_note_has_its_lines = db_rules.always(
  "credit_note_has_its_lines",
  "credit_note",
  """
    (select count(*) = credit_note.line_count and sum(amount) = credit_note.total
      from credit_line where credit_note_id = credit_note.id)
    """,
)

// A delivery's lines add up to the amount in the newest, though only the program knows whether the
// delivery justifies that. No rule on letters or credit notes reads a plant's tables, so none can
// refuse a plant's change.
pub const nothing_is_claimed_twice = db_rules.on_insert(
  "nothing_is_claimed_twice",
  "letter_line",
  "new.amount = (select sum(change) from letter_line where delivery_id = new.delivery_id)",
)

pub const credit_was_claimed = db_rules.on_insert(
  "credit_was_claimed",
  "credit_line",
  """
    (select sum(amount) from credit_line where delivery_id = new.delivery_id) between 0 and (
      select max(amount) from letter_line
      where delivery_id = new.delivery_id and mill_id = new.mill_id)
    """,
)

// ## Signing in

// The first account's only token is ADMIN_TOKEN, so changing that setting shuts it out.
pub const check_account = db.step(
  "check_account",
  """
    update account set token_hash = null where id = 1;
    alter table account add constraint first_admin_stores_no_token
      check (id <> 1 or token_hash is null)
    """,
)
