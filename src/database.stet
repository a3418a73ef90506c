// The tables. Codes use the "C" collation, so that every database sorts them the same way.
import server/db
import server/db_rules
import server/idempotency_sql

pub type Migrations {}

// At startup the server runs any of these that it hasn't run before. To change a table, add a step
// at the end, and never edit one that has run.
pub Migrations is db.Schema {
  steps = [
    // Another app has another id, so neither starts on the other's database.
    db.app_id("99446d31a457fb71"),
    idempotency_sql.create_table,
    db.step(
      "create_department",
      `create table department (code text collate "C" primary key, name text not null)`,
    ),
    db.step(
      "create_region",
      `create table region (code text collate "C" primary key, name text not null)`,
    ),
    db.step(
      "create_store",
      """
        create table store (
          code text collate "C" primary key,
          name text not null,
          region text collate "C" not null references region,
          opened_on date not null,
          settling_days integer not null check (settling_days >= 0))
        """,
    ),
    db.step(
      "create_account",
      """
        create table account (
          id bigserial primary key,
          name text not null,
          role text not null,
          store text collate "C" references store,
          token_hash bytea unique,
          constraint only_a_manager_has_a_store check ((role = 'manager') = (store is not null)));
        insert into account (name, role) values ('admin', 'head_office')
        """,
    ),
    db.step(
      "create_disruption",
      """
        create table disruption (
          id bigserial primary key,
          store text collate "C" not null references store,
          kind text not null,
          first_day date not null,
          last_day date check (last_day >= first_day));
        create index disruption_by_store on disruption (store, id)
        """,
    ),
    db.step(
      "create_calendar",
      """
        create table trading_year (
          year integer primary key,
          first_day date not null,
          weeks integer not null check (weeks in (52, 53)));
        create table holiday (day date primary key, name text not null)
        """,
    ),
    db.step(
      "create_sale",
      """
        create table sale (
          store text collate "C" not null references store,
          day date not null,
          department text collate "C" not null references department,
          amount numeric(12, 2) not null,
          primary key (store, day, department))
        """,
    ),

    // Every submission and report loads the calendar, and would fail on rows that don't make one.
    // So the database refuses those too, whichever route or program writes them. Older builds keep
    // the same rules.
    db.step(
      "check_trading_year",
      """
        alter table trading_year add constraint year_is_readable
          check (year between 1 and 9999 and first_day between '1000-01-01' and '2999-12-31')
        """,
    ).ignorable(),
    db.step(
      "check_holiday",
      """
        alter table holiday add constraint holiday_is_readable check (
          day between '1000-01-01' and '2999-12-31'
          and name collate "C" ~ '^[a-z0-9-]+$' and length(name) <= 40);
        create index holiday_by_name on holiday (name, day)
        """,
    ).ignorable(),
    db_rules.always(
      "years_run_on",
      "trading_year",
      """
        not exists (select 1 from trading_year later where later.year > trading_year.year)
        or exists (
          select 1 from trading_year later
          where later.year = trading_year.year + 1
            and later.first_day = trading_year.first_day + 7 * trading_year.weeks)
        """,
    ).ignorable(),
    db_rules.always(
      "holidays_are_apart",
      "holiday",
      """
        not exists (
          select 1 from holiday later
          where later.name = holiday.name and later.day - holiday.day between 1 and 180)
        """,
    ).ignorable(),

    // An older build would let a closed day's sales change with no trace, so it must not start.
    db.step(
      "create_close",
      """
        create table close (
          number integer primary key check (number >= 1),
          year integer not null,
          week integer not null,
          last_day date not null,
          closed_at timestamptz not null)
        """,
    ).block_rollback(),
    db_rules.on_update("close_is_final", "close", "false"),
    db_rules.on_delete("close_is_kept", "close", "false"),

    // Its one row repeats the latest close, so that a submission and a close have a row to lock.
    db.step(
      "create_books",
      """
        create table books (
          is_only_row boolean primary key default true check (is_only_row),
          latest_close integer not null,
          closed_to date);
        insert into books (latest_close, closed_to)
          select coalesce(max(number), 0), max(last_day) from close
        """,
    ),
    db.step(
      "create_correction",
      """
        create table correction (
          id bigserial primary key,
          after_close integer not null references close,
          store text collate "C" not null references store,
          day date not null,
          before jsonb not null,
          after jsonb not null check (after <> before),
          reason text not null,
          by text not null,
          at timestamptz not null);
        create index correction_by_store on correction (store, id)
        """,
    ),
    db_rules.on_update("correction_is_final", "correction", "false"),
    db_rules.on_delete("correction_is_kept", "correction", "false"),

    // Each close copies the rows that reports read, apart from the sales.
    db.step(
      "create_closed_records",
      """
        create table closed_year (
          close integer not null references close,
          year integer not null,
          first_day date not null,
          weeks integer not null,
          primary key (close, year));
        create table closed_holiday (
          close integer not null references close,
          day date not null,
          name text not null,
          primary key (close, day));
        create table closed_region (
          close integer not null references close,
          code text collate "C" not null,
          name text not null,
          primary key (close, code));
        create table closed_store (
          close integer not null references close,
          code text collate "C" not null,
          name text not null,
          region text collate "C" not null,
          opened_on date not null,
          settling_days integer not null,
          primary key (close, code));
        create table closed_disruption (
          close integer not null references close,
          id bigint not null,
          store text collate "C" not null,
          kind text not null,
          first_day date not null,
          last_day date,
          primary key (close, store, id))
        """,
    ),

    // Earlier closes compared a day of zeros, and their reports can't change. An older build would
    // compare it in a later close's reports too, so it must not start.
    db.step(
      "add_close_leaves_out_zeros",
      "alter table close add column leaves_out_zeros boolean not null default false",
    ).block_rollback(),

    // It has no foreign key, since a correction outlives its account. An older build would save
    // corrections that have none, and out of turn, so it must not start.
    db.step("add_correction_account", "alter table correction add column account bigint")
      .block_rollback(),
  ]
}
