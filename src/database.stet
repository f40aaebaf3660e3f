// The tables. `stet test` checks every statement in the program against them.
import server/db
import server/db_rules
import server/idempotency_sql
import ./dropped_rules
import ./rules_in_force

pub type Migrations {}

// At startup the server runs any of these that it hasn't run before. To change a table, add a step
// at the end, and never edit one that has run. For a rule that spans rows, such as a total, add a
// step from server/db_rules (`stet doc SQL-RULES.checked`).
pub Migrations is db.Schema {
  steps = [
    // Another app has another id, so neither starts on the other's database. Only change it if you
    // copy this project to begin a new app.
    db.app_id("e353ed29e663c15d"),
    idempotency_sql.create_table,
    db.step(
      "create_plant_and_account",
      """
        create table plant (
          id bigserial primary key,
          name text not null unique,
          page_width_mm bigint not null,
          cutoff_mm bigint not null,
          pages_across bigint not null,
          stub_mm bigint not null);
        create table account (
          id bigserial primary key,
          name text not null,
          role text not null,
          plant_id bigint references plant,
          token_hash bytea unique,
          check ((plant_id is not null) = (role in ('crew', 'storekeeper'))));
        insert into account (name, role) values ('admin', 'admin')
        """,
    ),
    db.step(
      "create_mill_and_order",
      """
        create table mill (id bigserial primary key, name text not null unique);
        create table paper_order (
          id bigserial primary key,
          mill_id bigint not null references mill,
          reference text not null,
          gsm numeric(5, 2) not null,
          tolerance_percent numeric(4, 2) not null,
          price_per_tonne numeric(11, 2) not null,
          unique (mill_id, reference))
        """,
    ),
    db.step(
      "create_delivery_reel_and_entry",
      """
        create table delivery (
          id bigserial primary key,
          plant_id bigint not null references plant,
          order_id bigint not null references paper_order,
          reference text not null,
          received_on date not null,
          paper_g bigint not null,
          ordered_g bigint not null,
          allowed_g bigint not null,
          unique (plant_id, id));
        create table reel (
          id bigserial primary key,
          plant_id bigint not null,
          delivery_id bigint not null,
          label text not null unique,
          width_mm bigint not null,
          gross_g bigint not null,
          wrapper_g bigint not null,
          core_g bigint not null,
          length_mm bigint not null,
          full_diameter_mm bigint not null,
          core_diameter_mm bigint not null,
          diameter_mm bigint not null,
          is_unopened boolean not null,
          remaining_g bigint not null check (remaining_g >= 0),
          remaining_mm bigint not null check (remaining_mm >= 0),
          foreign key (plant_id, delivery_id) references delivery (plant_id, id),
          unique (plant_id, id));
        create index reel_by_delivery on reel (delivery_id);
        create index reel_in_stock on reel (plant_id, id) where remaining_mm > 0;
        create table entry (
          id bigserial primary key,
          plant_id bigint not null,
          reel_id bigint not null,
          kind text not null,
          grams bigint not null,
          diameter_mm bigint not null,
          recorded_by bigint not null references account,
          recorded_at timestamptz not null default now(),
          foreign key (plant_id, reel_id) references reel (plant_id, id) on delete cascade);
        create index entry_by_reel on entry (reel_id, id)
        """,
    ),
    rules_in_force.grams_add_up,
    rules_in_force.entry_is_final,
    db.step(
      "create_edition_and_web",
      """
        create table edition (
          id bigserial primary key,
          plant_id bigint not null references plant,
          night date not null,
          name text not null,
          pages bigint not null,
          copies bigint not null,
          spare_copies bigint not null,
          status text not null,
          unique (plant_id, id));
        create unique index edition_named_once on edition (plant_id, night, name)
          where status <> 'closed';
        create index edition_by_night on edition (plant_id, night, id);
        create index edition_by_status on edition (plant_id, status);
        create table web (
          id bigserial primary key,
          plant_id bigint not null,
          edition_id bigint not null,
          width_mm bigint not null,
          pages bigint not null,
          good_copies bigint not null default 0,
          needed_mm bigint not null,
          foreign key (plant_id, edition_id) references edition (plant_id, id),
          unique (plant_id, id));
        create index web_by_edition on web (edition_id, id)
        """,
    ),
    db.step(
      "create_mounting",
      """
        create table mounting (
          id bigserial primary key,
          plant_id bigint not null,
          reel_id bigint not null,
          web_id bigint not null,
          mounted_at timestamptz not null default now(),
          dismounted_at timestamptz,
          good_copies bigint not null default 0,
          startup bigint not null default 0,
          reel_change bigint not null default 0,
          web_break bigint not null default 0,
          print_fault bigint not null default 0,
          paper_fault bigint not null default 0,
          foreign key (plant_id, reel_id) references reel (plant_id, id),
          foreign key (plant_id, web_id) references web (plant_id, id));
        create index mounting_by_reel on mounting (reel_id);
        create index mounting_by_web on mounting (web_id);
        create unique index reel_on_one_web on mounting (reel_id) where dismounted_at is null;
        create unique index web_has_one_reel on mounting (web_id) where dismounted_at is null
        """,
    ),
    db.step(
      "create_assignment_and_shortage",
      """
        create table assignment (
          id bigserial primary key,
          plant_id bigint not null,
          web_id bigint not null,
          reel_id bigint not null,
          length_mm bigint not null check (length_mm > 0),
          foreign key (plant_id, web_id) references web (plant_id, id),
          foreign key (plant_id, reel_id) references reel (plant_id, id),
          unique (web_id, reel_id));
        create index assignment_by_plant on assignment (plant_id);
        create index assignment_by_reel on assignment (reel_id);
        create table shortage (
          plant_id bigint not null,
          web_id bigint primary key,
          missing_mm bigint not null,
          foreign key (plant_id, web_id) references web (plant_id, id))
        """,
    ),
    db_rules.always(
      "assigned_width_fits",
      "assignment",
      """
        (select width_mm from reel where id = assignment.reel_id)
          = (select width_mm from web where id = assignment.web_id)
        """,
    ),
    db_rules.always(
      "assigned_length_is_enough",
      "web",
      """
        (select coalesce(sum(length_mm), 0) from assignment where web_id = web.id)
          = case (select status from edition where id = web.edition_id)
            when 'assigned' then needed_mm else 0 end
        """,
    ),
    dropped_rules.assigned_paper_exists,

    rules_in_force.check_reel,
    rules_in_force.validate_reel,
    rules_in_force.receipt_is_final,
    rules_in_force.check_entry,
    rules_in_force.validate_entry,
    rules_in_force.entry_goes_only_with_its_reel,

    // A claim is worked out from a delivery's weighing and its reels' transit damage. The weighing
    // multiplies by 1e-8 since that's exact, where dividing would round.
    db.step(
      "index_delivery_by_order",
      "create index concurrently if not exists delivery_by_order on delivery (order_id)",
    ),
    db_rules.always(
      "weighing_fits_receipts",
      "delivery",
      """
        (select sum(reel.gross_g - reel.wrapper_g - reel.core_g) = delivery.paper_g
            and sum(ceil(reel.length_mm * reel.width_mm * terms.gsm * 100 * 1e-8)) = delivery.ordered_g
            and sum(ceil(
              reel.length_mm * reel.width_mm * terms.gsm * (100 + terms.tolerance_percent) * 1e-8
            )) = delivery.allowed_g
          from reel, paper_order terms
          where reel.delivery_id = delivery.id and terms.id = delivery.order_id)
        """,
    ),

    dropped_rules.transit_damage_comes_first,

    rules_in_force.transit_damage_is_not_negative,

    // What a web needs follows from its edition, its press and the copies that it has run.
    db_rules.always(
      "needed_length_fits_counts",
      "web",
      """
        good_copies = (select coalesce(sum(good_copies), 0) from mounting where web_id = web.id)
        and needed_mm = (select cutoff_mm from plant where id = web.plant_id) * (
          select case when web.good_copies >= edition.copies then 0 else
            edition.copies - web.good_copies + greatest(0, edition.spare_copies - (
              select coalesce(sum(startup + reel_change + web_break + print_fault + paper_fault), 0)
              from mounting where mounting.web_id = web.id))
          end
          from edition where edition.id = web.edition_id)
        """,
    ),
    db_rules.always(
      "webs_hold_the_pages",
      "edition",
      """
        (select sum(web.pages) = edition.pages
            and bool_and(2 * web.width_mm = web.pages * plant.page_width_mm)
          from web, plant where web.edition_id = edition.id and plant.id = edition.plant_id)
        """,
    ),
    db_rules.always(
      "printed_when_no_web_needs_paper",
      "edition",
      """
        status = 'closed' or (status = 'printed')
          = not exists (select 1 from web where edition_id = edition.id and needed_mm > 0)
        """,
    ),
    db_rules.on_update(
      "closed_is_final",
      "edition",
      "old.status <> 'closed' or new.status = 'closed'",
    ),

    // Only whole copies above the press's stub can be promised.
    db_rules.always(
      "assigned_paper_can_run",
      "reel",
      """
        (select coalesce(sum(length_mm), 0) from assignment where reel_id = reel.id) <= (
          select greatest(reel.remaining_mm - plant.stub_mm, 0) / plant.cutoff_mm * plant.cutoff_mm
          from plant where plant.id = reel.plant_id)
        """,
    ),
    db_rules.drop("assigned_paper_exists"),

    dropped_rules.mounted_reel_serves_its_web_first,

    rules_in_force.take_back_transit_paper_that_was_found,
    rules_in_force.transit_damage_is_off_the_reel,

    rules_in_force.pressroom_entry_is_kept,

    // The first account's only token is ADMIN_TOKEN, so changing that setting shuts it out.
    db.step(
      "check_account",
      """
        update account set token_hash = null where id = 1;
        alter table account add constraint first_admin_stores_no_token
          check (id <> 1 or token_hash is null)
        """,
    ),

    rules_in_force.take_back_transit_paper_that_was_counted,
    rules_in_force.transit_damage_is_not_counted_twice,

    // No write raises a reel's copies past its length and a tenth. Older reels may be past that
    // already, so these look at what changes, and let such a reel's total stay or fall.
    db_rules.on_insert(
      "new_copies_fit_the_reel",
      "mounting",
      """
        new.good_copies + new.startup + new.reel_change + new.web_break + new.print_fault
          + new.paper_fault = 0
        or (select sum(good_copies + startup + reel_change + web_break + print_fault + paper_fault)
            from mounting where reel_id = new.reel_id)
          * (select cutoff_mm from plant where id = new.plant_id) * 10
          <= (select length_mm from reel where id = new.reel_id) * 11
        """,
    ),
    db_rules.on_update(
      "raised_copies_fit_the_reel",
      "mounting",
      """
        (new.reel_id = old.reel_id
          and new.good_copies + new.startup + new.reel_change + new.web_break + new.print_fault
            + new.paper_fault
          <= old.good_copies + old.startup + old.reel_change + old.web_break + old.print_fault
            + old.paper_fault)
        or (select sum(good_copies + startup + reel_change + web_break + print_fault + paper_fault)
            from mounting where reel_id = new.reel_id)
          * (select cutoff_mm from plant where id = new.plant_id) * 10
          <= (select length_mm from reel where id = new.reel_id) * 11
        """,
    ),

    // A line copies its claim's figures, and has no key to its delivery, which can still be
    // removed.
    db.step(
      "create_letter",
      """
        create table letter (
          id bigserial primary key,
          mill_id bigint not null references mill,
          reference text not null,
          dated date not null,
          total numeric(20, 2) not null,
          line_count bigint not null check (line_count > 0),
          unique (mill_id, reference),
          unique (mill_id, id));
        create table letter_line (
          letter_id bigint not null,
          delivery_id bigint not null,
          reference text not null,
          received_on date not null,
          plant_id bigint not null,
          order_id bigint not null,
          mill_id bigint not null,
          mill text not null,
          ordered_gsm numeric(5, 2) not null,
          tolerance_percent numeric(4, 2) not null,
          price_per_tonne numeric(11, 2) not null,
          paper_g bigint not null,
          ordered_g bigint not null,
          overweight_g bigint not null,
          overweight_percent numeric(20, 2) not null,
          damaged_g bigint not null,
          amount numeric(20, 2) not null check (amount >= 0),
          removed boolean not null,
          change numeric(20, 2) not null check (change <> 0),
          primary key (letter_id, delivery_id),
          foreign key (mill_id, letter_id) references letter (mill_id, id));
        create index letter_line_by_delivery on letter_line (delivery_id, letter_id)
        """,
    ),
    db.step(
      "create_credit_note",
      """
        create table credit_note (
          id bigserial primary key,
          mill_id bigint not null references mill,
          reference text not null,
          dated date not null,
          total numeric(20, 2) not null,
          line_count bigint not null check (line_count > 0),
          unique (mill_id, reference),
          unique (mill_id, id));
        create table credit_line (
          credit_note_id bigint not null,
          mill_id bigint not null,
          delivery_id bigint not null,
          amount numeric(20, 2) not null check (amount <> 0),
          primary key (credit_note_id, delivery_id),
          foreign key (mill_id, credit_note_id) references credit_note (mill_id, id));
        create index credit_line_by_delivery on credit_line (delivery_id)
        """,
    ),

    // This has no key to its delivery either, since a claim can outlast that.
    db.step("create_dropped_claim", "create table dropped_claim (delivery_id bigint primary key)"),

    // A document never changes. Its count keeps lines from being added, and its lines keep it from
    // being deleted.
    db_rules.on_update("letter_is_final", "letter", "false"),
    db_rules.on_update("letter_line_is_final", "letter_line", "false"),
    db_rules.on_delete("letter_line_is_kept", "letter_line", "false"),
    db_rules.always(
      "letter_has_its_lines",
      "letter",
      """
        (select count(*) = letter.line_count and sum(change) = letter.total
          from letter_line where letter_id = letter.id)
        """,
    ),
    db_rules.on_update("credit_note_is_final", "credit_note", "false"),
    db_rules.on_update("credit_line_is_final", "credit_line", "false"),
    db_rules.on_delete("credit_line_is_kept", "credit_line", "false"),
    db_rules.always(
      "credit_note_has_its_lines",
      "credit_note",
      """
        (select count(*) = credit_note.line_count and sum(amount) = credit_note.total
          from credit_line where credit_note_id = credit_note.id)
        """,
    ),

    // A delivery's lines add up to the amount in the newest. No rule here reads a plant's tables,
    // so none can refuse a plant's change.
    db_rules.on_insert(
      "nothing_is_claimed_twice",
      "letter_line",
      "new.amount = (select sum(change) from letter_line where delivery_id = new.delivery_id)",
    ),
    db_rules.on_insert(
      "credit_was_claimed",
      "credit_line",
      """
        (select sum(amount) from credit_line where delivery_id = new.delivery_id) between 0 and (
          select max(amount) from letter_line
          where delivery_id = new.delivery_id and mill_id = new.mill_id)
        """,
    ),

    // This finds the deliveries that have transit damage, without reading every reel's account.
    db.step(
      "index_transit_damage",
      """
        create index concurrently if not exists entry_of_transit_damage on entry (reel_id)
          where kind = 'transit_damage'
        """,
    ),

    // Other webs can count on what a mounted reel's own won't need, even while that's short and
    // holds nothing. If it holds anything, it runs that reel first.
    db_rules.always(
      "mounted_reel_keeps_what_its_web_needs",
      "mounting",
      """
        dismounted_at is not null
        or not exists (
          select 1 from assignment where reel_id = mounting.reel_id and web_id <> mounting.web_id)
        or (select needed_mm from web where id = mounting.web_id) = (
          select coalesce(sum(length_mm), 0) from assignment
          where reel_id = mounting.reel_id and web_id = mounting.web_id)
        or (not exists (select 1 from assignment where web_id = mounting.web_id)
          and (select needed_mm from web where id = mounting.web_id)
            + (select sum(length_mm) from assignment where reel_id = mounting.reel_id)
            <= (select remaining_mm from reel where id = mounting.reel_id)
              - (select stub_mm from plant where id = mounting.plant_id))
        """,
    ),
    db_rules.drop("mounted_reel_serves_its_web_first"),

    rules_in_force.transit_damage_is_the_first_loss,
    db_rules.drop("transit_damage_comes_first"),
    rules_in_force.leave_noted_tears_unopened,

    // A reel's copies and the paper that's left on it come to no more than its length and a tenth.
    // Older reels may be past that already. A dismount changes two rows, so no rule can tell
    // whether it raised such a reel's sum, and they're listed and left out.
    db.step(
      "create_overcounted_reel",
      """
        create table overcounted_reel (reel_id bigint primary key references reel);
        insert into overcounted_reel
        select reel.id
        from reel join plant on plant.id = reel.plant_id join (
          select reel_id,
            sum(good_copies + startup + reel_change + web_break + print_fault + paper_fault) as copies
          from mounting group by reel_id) run on run.reel_id = reel.id
        where (run.copies * plant.cutoff_mm + reel.remaining_mm) * 10 > reel.length_mm * 11
        """,
    ),
    db_rules.always(
      "copies_and_paper_left_fit_the_reel",
      "reel",
      """
        (remaining_mm + (select cutoff_mm from plant where id = reel.plant_id) * (
          select coalesce(sum(good_copies + startup + reel_change + web_break + print_fault + paper_fault), 0)
          from mounting where reel_id = reel.id)) * 10 <= length_mm * 11
        or exists (select 1 from overcounted_reel where reel_id = reel.id)
        """,
    ),
  ]
}
