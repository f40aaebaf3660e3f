// The tables. `stet test` checks every statement in the program against them.
import server/db
import server/idempotency_sql

pub type Migrations {}

// At startup the server runs any of these that it hasn't run before. To change a table, add a step
// at the end, and never edit one that has run. For a rule that spans rows, such as a total, add a
// step from server/db_rules (`stet doc SQL-RULES.checked`).
pub Migrations is db.Schema {
  steps = [
    // Another app has another id, so neither starts on the other's database. Only change it if you
    // copy this project to begin a new app.
    db.app_id("e353ed29e663c15d"),
    idempotency_sql.create_table,
    db.step(
      "create_plant_and_account",
      """
        create table plant (
          id bigserial primary key,
          name text not null unique,
          page_width_mm bigint not null,
          cutoff_mm bigint not null,
          pages_across bigint not null,
          stub_mm bigint not null);
        create table account (
          id bigserial primary key,
          name text not null,
          role text not null,
          plant_id bigint references plant,
          token_hash bytea unique,
          check ((plant_id is not null) = (role in ('crew', 'storekeeper'))));
        insert into account (name, role) values ('admin', 'admin')
        """,
    ),
    db.step(
      "create_mill_and_order",
      """
        create table mill (id bigserial primary key, name text not null unique);
        create table paper_order (
          id bigserial primary key,
          mill_id bigint not null references mill,
          reference text not null,
          gsm numeric(5, 2) not null,
          tolerance_percent numeric(4, 2) not null,
          price_per_tonne numeric(11, 2) not null,
          unique (mill_id, reference))
        """,
    ),
  ]
}
