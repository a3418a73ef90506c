// The turns that growth reports and restatements take.
import tasks
import server/scenarios { Reply, set_peer, wait }
import ../main { admin, with_server }
import ./helpers { add_manager, close_week, expect_refusal, open_store, restatement_of, submit }
import ./samples { easter, set_up_easter, set_up_lone_store, week_19 }

with main

// Runs `scene` while four growth reports are under way. They'd take minutes over the stores, since
// the database is slow until `scene` ends.
fn during_four_reports(scene: concurrent fn()) {
  for number in 0..160 { open_store("store-{number}") }
  expected = ask_for_growth().body
  set_peer("sql", :slow(1s))
  _ = tasks.all(
    () => {
      _ = tasks.map_index(4, _ => { expect ask_for_growth().body == expected })
    },
    () => {
      wait(20s)
      scene()
      set_peer("sql", :ok)
    },
  )

  // Their turns have been given back.
  expect ask_for_growth().status() == 200
}

fn ask_for_growth() -> Reply { admin().with_timeout(10m).get("/reports/growth?{easter}") }

test "a fifth growth report gets 503 after two minutes, and a submission doesn't wait" {
  with_server(() => {
    set_up_easter()
    during_four_reports(() => {
      expect submit(admin(), "york", "2027-02-28", ["food 1"]).status() == 204
      asked_at = Clock.now()
      reply = ask_for_growth()
      expect reply.status() == 503 and reply.text_at("code") == "busy"

      // Signing in takes a few seconds too.
      expect 2m <= Clock.now() - asked_at < 2m + 10s
    })
  })
}

test "a growth report that's asked for wrongly is refused without waiting its turn" {
  with_server(() => {
    set_up_easter()
    during_four_reports(() => {
      expect_refusal("/reports/growth?{easter}&week=5", "week")
      expect_refusal("/reports/restatement?{easter}", "close")
    })
  })
}

test "a fifth growth report is answered if its turn comes in time" {
  with_server(() => {
    set_up_easter()
    during_four_reports(() => {
      _ = tasks.all(
        () => {
          expect ask_for_growth().json_at("sales.growth_percent") == "-4.55"
        },
        () => {
          wait(100s)
          set_peer("sql", :ok)
        },
      )
    })
  })
}

test "a restatement waits in the same queue, even for one store, but pairs and exclusions don't" {
  with_server(() => {
    set_up_lone_store()
    expect close_week(2026, 19).status() == 201
    during_four_reports(() => {
      asked_at = Clock.now()
      _ = tasks.all(
        () => {
          for path in ["pairs?{week_19}", "exclusions?{week_19}&store=leeds"] {
            expect admin().get("/reports/{path}").status() == 200
          }

          expect Clock.now() - asked_at < 30s
        },
        () => {
          reply = restatement_of(week_19, "&store=leeds", admin().with_timeout(10m))
          expect reply.status() == 503 and reply.text_at("code") == "busy"
          expect 2m <= Clock.now() - asked_at < 2m + 10s
        },
      )
    })
  })
}

test "a manager whose access ends while their report waits its turn doesn't get it" {
  (method, path) = each(("DELETE", "/accounts/2"), ("POST", "/accounts/2/token"))
  report = each("growth?{easter}", "restatement?{easter}&close=1")
  with_server(() => {
    set_up_easter()
    manager = add_manager("york")
    during_four_reports(() => {
      _ = tasks.all(
        () => { expect manager.get("/reports/{report}").status() == 401 },
        () => {
          wait(10s)
          expect admin().call(method, path, "").status() < 300
          set_peer("sql", :ok)
        },
      )
    })
  })
}
