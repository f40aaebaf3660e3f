// The tables, and the order of all the migrations. `stet test` checks every statement in the
// program against them. To see what else the database checks, read rules_in_force.stet.
import server/db
import server/db_rules
import server/idempotency_sql
import ./dropped_rules
import ./rules_in_force

pub type Migrations {}

// At startup the server runs any of these that it hasn't run before. To change a table, add a step
// at the end, and never edit one that has run. For a rule that spans rows, such as a total, write
// a step from server/db_rules in rules_in_force.stet, and name it here
// (`stet doc SQL-RULES.checked`).
pub Migrations is db.Schema {
  steps = [
    // Another app has another id, so neither starts on the other's database. Only change it if you
    // copy this project to begin a new app.
    db.app_id("e353ed29e663c15d"),
    idempotency_sql.create_table,
    db.step(
      "create_plant_and_account",
      """
        create table plant (
          id bigserial primary key,
          name text not null unique,
          page_width_mm bigint not null,
          cutoff_mm bigint not null,
          pages_across bigint not null,
          stub_mm bigint not null);
        create table account (
          id bigserial primary key,
          name text not null,
          role text not null,
          plant_id bigint references plant,
          token_hash bytea unique,
          check ((plant_id is not null) = (role in ('crew', 'storekeeper'))));
        insert into account (name, role) values ('admin', 'admin')
        """,
    ),
    db.step(
      "create_mill_and_order",
      """
        create table mill (id bigserial primary key, name text not null unique);
        create table paper_order (
          id bigserial primary key,
          mill_id bigint not null references mill,
          reference text not null,
          gsm numeric(5, 2) not null,
          tolerance_percent numeric(4, 2) not null,
          price_per_tonne numeric(11, 2) not null,
          unique (mill_id, reference))
        """,
    ),
    db.step(
      "create_delivery_reel_and_entry",
      """
        create table delivery (
          id bigserial primary key,
          plant_id bigint not null references plant,
          order_id bigint not null references paper_order,
          reference text not null,
          received_on date not null,
          paper_g bigint not null,
          ordered_g bigint not null,
          allowed_g bigint not null,
          unique (plant_id, id));
        create table reel (
          id bigserial primary key,
          plant_id bigint not null,
          delivery_id bigint not null,
          label text not null unique,
          width_mm bigint not null,
          gross_g bigint not null,
          wrapper_g bigint not null,
          core_g bigint not null,
          length_mm bigint not null,
          full_diameter_mm bigint not null,
          core_diameter_mm bigint not null,
          diameter_mm bigint not null,
          is_unopened boolean not null,
          remaining_g bigint not null check (remaining_g >= 0),
          remaining_mm bigint not null check (remaining_mm >= 0),
          foreign key (plant_id, delivery_id) references delivery (plant_id, id),
          unique (plant_id, id));
        create index reel_by_delivery on reel (delivery_id);
        create index reel_in_stock on reel (plant_id, id) where remaining_mm > 0;
        create table entry (
          id bigserial primary key,
          plant_id bigint not null,
          reel_id bigint not null,
          kind text not null,
          grams bigint not null,
          diameter_mm bigint not null,
          recorded_by bigint not null references account,
          recorded_at timestamptz not null default now(),
          foreign key (plant_id, reel_id) references reel (plant_id, id) on delete cascade);
        create index entry_by_reel on entry (reel_id, id)
        """,
    ),
    rules_in_force.grams_add_up,
    rules_in_force.entry_is_final,
    db.step(
      "create_edition_and_web",
      """
        create table edition (
          id bigserial primary key,
          plant_id bigint not null references plant,
          night date not null,
          name text not null,
          pages bigint not null,
          copies bigint not null,
          spare_copies bigint not null,
          status text not null,
          unique (plant_id, id));
        create unique index edition_named_once on edition (plant_id, night, name)
          where status <> 'closed';
        create index edition_by_night on edition (plant_id, night, id);
        create index edition_by_status on edition (plant_id, status);
        create table web (
          id bigserial primary key,
          plant_id bigint not null,
          edition_id bigint not null,
          width_mm bigint not null,
          pages bigint not null,
          good_copies bigint not null default 0,
          needed_mm bigint not null,
          foreign key (plant_id, edition_id) references edition (plant_id, id),
          unique (plant_id, id));
        create index web_by_edition on web (edition_id, id)
        """,
    ),
    db.step(
      "create_mounting",
      """
        create table mounting (
          id bigserial primary key,
          plant_id bigint not null,
          reel_id bigint not null,
          web_id bigint not null,
          mounted_at timestamptz not null default now(),
          dismounted_at timestamptz,
          good_copies bigint not null default 0,
          startup bigint not null default 0,
          reel_change bigint not null default 0,
          web_break bigint not null default 0,
          print_fault bigint not null default 0,
          paper_fault bigint not null default 0,
          foreign key (plant_id, reel_id) references reel (plant_id, id),
          foreign key (plant_id, web_id) references web (plant_id, id));
        create index mounting_by_reel on mounting (reel_id);
        create index mounting_by_web on mounting (web_id);
        create unique index reel_on_one_web on mounting (reel_id) where dismounted_at is null;
        create unique index web_has_one_reel on mounting (web_id) where dismounted_at is null
        """,
    ),
    db.step(
      "create_assignment_and_shortage",
      """
        create table assignment (
          id bigserial primary key,
          plant_id bigint not null,
          web_id bigint not null,
          reel_id bigint not null,
          length_mm bigint not null check (length_mm > 0),
          foreign key (plant_id, web_id) references web (plant_id, id),
          foreign key (plant_id, reel_id) references reel (plant_id, id),
          unique (web_id, reel_id));
        create index assignment_by_plant on assignment (plant_id);
        create index assignment_by_reel on assignment (reel_id);
        create table shortage (
          plant_id bigint not null,
          web_id bigint primary key,
          missing_mm bigint not null,
          foreign key (plant_id, web_id) references web (plant_id, id))
        """,
    ),
    rules_in_force.assigned_width_fits,
    rules_in_force.assigned_length_is_enough,
    dropped_rules.assigned_paper_exists,
    rules_in_force.check_reel,
    rules_in_force.validate_reel,
    rules_in_force.receipt_is_final,
    rules_in_force.check_entry,
    rules_in_force.validate_entry,
    rules_in_force.entry_goes_only_with_its_reel,

    db.step(
      "index_delivery_by_order",
      "create index concurrently if not exists delivery_by_order on delivery (order_id)",
    ),
    rules_in_force.weighing_fits_receipts,
    dropped_rules.transit_damage_comes_first,
    rules_in_force.transit_damage_is_not_negative,
    rules_in_force.needed_length_fits_counts,
    rules_in_force.webs_hold_the_pages,
    rules_in_force.printed_when_no_web_needs_paper,
    rules_in_force.closed_is_final,
    rules_in_force.assigned_paper_can_run,
    db_rules.drop("assigned_paper_exists"),
    dropped_rules.mounted_reel_serves_its_web_first,
    rules_in_force.take_back_transit_paper_that_was_found,
    rules_in_force.transit_damage_is_off_the_reel,
    rules_in_force.pressroom_entry_is_kept,
    rules_in_force.check_account,
    rules_in_force.take_back_transit_paper_that_was_counted,
    rules_in_force.transit_damage_is_not_counted_twice,
    rules_in_force.new_copies_fit_the_reel,
    rules_in_force.raised_copies_fit_the_reel,

    // A line copies its claim's figures, and has no key to its delivery, which can still be
    // removed.
    db.step(
      "create_letter",
      """
        create table letter (
          id bigserial primary key,
          mill_id bigint not null references mill,
          reference text not null,
          dated date not null,
          total numeric(20, 2) not null,
          line_count bigint not null check (line_count > 0),
          unique (mill_id, reference),
          unique (mill_id, id));
        create table letter_line (
          letter_id bigint not null,
          delivery_id bigint not null,
          reference text not null,
          received_on date not null,
          plant_id bigint not null,
          order_id bigint not null,
          mill_id bigint not null,
          mill text not null,
          ordered_gsm numeric(5, 2) not null,
          tolerance_percent numeric(4, 2) not null,
          price_per_tonne numeric(11, 2) not null,
          paper_g bigint not null,
          ordered_g bigint not null,
          overweight_g bigint not null,
          overweight_percent numeric(20, 2) not null,
          damaged_g bigint not null,
          amount numeric(20, 2) not null check (amount >= 0),
          removed boolean not null,
          change numeric(20, 2) not null check (change <> 0),
          primary key (letter_id, delivery_id),
          foreign key (mill_id, letter_id) references letter (mill_id, id));
        create index letter_line_by_delivery on letter_line (delivery_id, letter_id)
        """,
    ),
    db.step(
      "create_credit_note",
      """
        create table credit_note (
          id bigserial primary key,
          mill_id bigint not null references mill,
          reference text not null,
          dated date not null,
          total numeric(20, 2) not null,
          line_count bigint not null check (line_count > 0),
          unique (mill_id, reference),
          unique (mill_id, id));
        create table credit_line (
          credit_note_id bigint not null,
          mill_id bigint not null,
          delivery_id bigint not null,
          amount numeric(20, 2) not null check (amount <> 0),
          primary key (credit_note_id, delivery_id),
          foreign key (mill_id, credit_note_id) references credit_note (mill_id, id));
        create index credit_line_by_delivery on credit_line (delivery_id)
        """,
    ),

    // This has no key to its delivery either, since a claim can outlast that.
    db.step("create_dropped_claim", "create table dropped_claim (delivery_id bigint primary key)"),
    rules_in_force.letter_is_final,
    rules_in_force.letter_line_is_final,
    rules_in_force.letter_line_is_kept,
    rules_in_force.letter_has_its_lines,
    rules_in_force.credit_note_is_final,
    rules_in_force.credit_line_is_final,
    rules_in_force.credit_line_is_kept,
    rules_in_force.credit_note_has_its_lines,
    rules_in_force.nothing_is_claimed_twice,
    rules_in_force.credit_was_claimed,
    index_transit_damage,
    rules_in_force.mounted_reel_keeps_what_its_web_needs,
    db_rules.drop("mounted_reel_serves_its_web_first"),
    rules_in_force.transit_damage_is_the_first_loss,
    db_rules.drop("transit_damage_comes_first"),
    rules_in_force.leave_noted_tears_unopened,
    rules_in_force.create_overcounted_reel,
    rules_in_force.copies_and_paper_left_fit_the_reel,
  ]
}

// This finds the deliveries that have transit damage, without reading every reel's account.
pub const index_transit_damage = db.step(
  "index_transit_damage",
  """
    create index concurrently if not exists entry_of_transit_damage on entry (reel_id)
      where kind = 'transit_damage'
    """,
)
