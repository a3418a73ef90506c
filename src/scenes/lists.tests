// The lists that are paged oldest first, while others add to them.
import tasks
import server/db
import server/scenarios { Reply, wait }
import server/test_db
import ../main { admin, with_server }
import ./helpers { close_week, correct, disruption, items_of, write_directly }
import ./samples { set_up_closed_week_12 }

with main

// Adds an item to the list, which is in the order that its items were added.
fn add_to(list: Str, at: Int) -> Reply {
  day = "2024-0{at + 5}-01"
  match list {
    "/accounts" => admin().post(list, `{"name":"Ann","role":"head_office"}`)
    "/closes" => close_week(2025, 12)
    "/stores/leeds/disruptions" => admin().post(list, disruption("refit", day))
    "/corrections?store=leeds" => correct(admin(), "leeds", day, 1)
    else => correct(admin(), if at == 0 { "leeds" } else { "bath" }, day, 1)
  }
}

// Corrections of different days then share no page of the index. If they did, Postgres would see a
// conflict, and the one that was held up would be run again with a later number.
fn spread_out_sales() {
  expect write_directly(
    "insert into department select 'd' || n, 'A department' from generate_series(1, 20) n"
  ) is none
  expect write_directly("""
    insert into sale select store.code, date '2024-04-22' + n, department.code, 1
    from store, generate_series(0, 100) n, department
    """)
    is none
}

// The next row that's added to any of the lists gets its number, but can't be committed until this
// returns.
fn hold_up_next_item(pause: Duration) {
  with db.Pool = db.new_pool(), db.Db = test_db.of_scene() {
    _ = db.execute("""
      do $$ declare list text; begin
        create sequence arrivals;
        create function hold_up() returns trigger language plpgsql as $body$ begin
          if nextval('arrivals') = 1 then perform pg_advisory_xact_lock(1); end if;
          return null;
        end $body$;
        foreach list in array array['account', 'close', 'correction', 'disruption'] loop
          execute format(
            'create trigger hold_up after insert on %I for each row execute function hold_up()',
            list);
        end loop;
      end $$
      """)
    db.transaction_no_retry(tx => {
      _ = tx.execute_and_count("select pg_advisory_xact_lock(1)")
      wait(pause)
    })
  }
}

// A page goes on from the last item read, so an item that appeared before that would be skipped.
test "a list that's oldest first only ever grows at its end" {
  list = each(
    "/corrections",
    "/corrections?store=leeds",
    "/accounts",
    "/closes",
    "/stores/leeds/disruptions",
  )
  with_server(() => {
    set_up_closed_week_12()
    spread_out_sales()
    before = items_of(admin().get(list))
    (_, seen) = tasks.all(
      () => hold_up_next_item(2s),
      () => tasks.map_index(3, at => {
        wait(500ms * (at + 1))
        expect add_to(list, at).status() < 300
        items_of(admin().get(list))
      }),
    )

    whole = items_of(admin().get(list))
    expect whole.size == before.size + 3
    for items in seen { expect items == whole.first_items(items.size) }
  })
}
