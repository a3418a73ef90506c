// Changes to a closed day's sales.
import json
import sql
import tasks
import server/scenarios { Reply, kill, start }
import ../main { admin, with_server, with_upgraded_server }
import ./helpers {
  add_head_office, add_manager, close_week, correct, count_corrections, is_conflict, record,
  submission, submit, with_reason,
}
import ./samples { set_up_chain, set_up_closed_week_12, set_up_opening_rush }

with main

test "a manager can't change a closed day, but may send it again" {
  with_server(() => {
    set_up_closed_week_12()
    (leeds, bath) = (add_manager("leeds"), add_manager("bath"))
    for (manager, is_own) in [(leeds, true), (bath, false)] {
      for reply in [
        submit(manager, "leeds", "2024-04-21", ["food 1"]),
        correct(manager, "leeds", "2024-04-21", 1),
        correct(manager, "leeds", "2024-04-21", 1, ""),
        manager.delete("/stores/leeds/sales/2025-04-20"),
        manager.delete("/stores/leeds/sales/2025-04-20?reason=wrong"),
        submit(manager, "leeds", "2025-04-26", ["food 5"]),
      ] {
        expect if is_own { is_conflict(reply, "day_closed") } else { reply.status() == 404 }
      }
    }

    expect submit(leeds, "leeds", "2025-04-20", ["food 1100"]).status() == 204
    expect submit(bath, "leeds", "2025-04-20", ["food 1100"]).status() == 404
    expect submit(leeds, "leeds", "2025-04-27", ["food 70"]).status() == 204
    expect leeds.get("/stores/leeds/sales/2024-04-21").body == submission(["food 1000.00"])
    expect count_corrections() == 0
  })
}

test "a closed day gets an open day's refusals first" {
  with_server(() => {
    set_up_closed_week_12()
    for client in [add_manager("leeds"), admin()] {
      expect submit(client, "leeds", "2025-04-20", ["hats 1"]).text_at("field")
        == "lines[0].department"
      expect is_conflict(submit(client, "leeds", "2024-02-03", ["food 1"]), "outside_calendar")
      expect client.delete("/stores/leeds/sales/2025-04-21").status() == 404
    }
  })
}

test "head office corrects a closed day once, however often it's sent" {
  with_server(() => {
    set_up_closed_week_12()
    (leeds, bath) = (add_manager("leeds"), add_manager("bath"))
    for _ in 0..2 {
      expect correct(admin(), "leeds", "2025-04-20", 1200).status() == 204
    }

    listed = admin().get("/corrections")
    expect listed.is_time_near("items.0.at", 0s)
    expect listed.body
      == `{"items":[{"store":"leeds","day":"2025-04-20",`
        + `"before":[{"department":"food","amount":1100.00}],`
        + `"after":[{"department":"food","amount":1200.00}],`
        + `"reason":"till 3 was missed","by":"admin","account":1,"at":`
        + listed.json_at("items.0.at")
        + "}]}"
    expect leeds.get("/corrections").body == listed.body
    expect bath.get("/corrections").int_at("items.size") == 0
    expect leeds.get("/stores/leeds/sales/2025-04-20").body == submission(["food 1200.00"])
  })
}

test "a bad reason is refused just when a closed day would change" {
  with_server(() => {
    set_up_closed_week_12()
    (closed, open) = ("/stores/leeds/sales/2025-04-20", "/stores/leeds/sales/2025-04-27")
    (changed, long) = (submission(["food 1200"]), "é".repeat(201))
    var refused: List<Reply> = [admin().put(closed, changed), admin().delete(closed)]
    for reason in [`""`, `" \t\n"`, `"\u00a0\u3000"`, `"a\u0000"`, json.quote(long), "null", "7"] {
      refused.push(admin().put(closed, with_reason(changed, reason)))
      record(closed, with_reason(submission(["food 1100"]), reason))
      record(open, with_reason(changed, reason))
    }

    for reason in ["", "+", "%C2%A0", "a%00", "%FF", long.percent_encode(), "a&reason=b"] {
      refused.push(admin().delete("{closed}?reason={reason}"))
      record(open, changed)
      expect admin().delete("{open}?reason={reason}").status() == 204
    }

    for reply in refused {
      expect reply.status() == 400 and reply.text_at("field") == "reason"
    }

    expect count_corrections() == 0 and admin().get(closed).body == submission(["food 1100.00"])
    expect correct(admin(), "leeds", "2025-04-20", 1200, "é".repeat(200)).status() == 204
    expect admin().get("/corrections").text_at("items.0.reason") == "é".repeat(200)
  })
}

test "the lines that a closed day already has may come in any order" {
  with_server(() => {
    set_up_chain()
    record("/departments/food-2", `{"name":"Deli"}`)
    expect submit(admin(), "york", "2025-04-20", ["food 1", "toys 0", "food-2 3"]).status() == 204
    expect close_week(2025, 12).status() == 201
    manager = add_manager("york")
    for client in [manager, admin()] {
      expect submit(client, "york", "2025-04-20", ["toys -0", "food-2 3.0", "food 1"]).status()
        == 204
    }

    // The day's total would be the same, but not its lines.
    for lines in [["food 1", "food-2 3"], ["food 3", "food-2 1"]] {
      expect is_conflict(submit(manager, "york", "2025-04-20", lines), "day_closed")
    }

    expect count_corrections() == 0
  })
}

test "corrections of one day that are sent at once each start from the one before" {
  with_server(() => {
    set_up_closed_week_12()
    simulate(only: [], () => {
      _ = tasks.map_index(3, at => {
        expect correct(admin(), "leeds", "2025-04-26", at % 2).status() == 204
      })
    })

    listed = admin().get("/corrections")
    var lines: Text = "[]"
    for at in 0..listed.int_at("items.size") {
      expect listed.json_at("items.{at}.before") == lines
      lines = listed.json_at("items.{at}.after")
    }

    expect admin().get("/stores/leeds/sales/2025-04-26").json_at("lines") == lines
  })
}

test "a correction whose reply is lost is still made once" {
  with_server(() => {
    set_up_closed_week_12()
    _ = simulate(only: [:lost_reply], () => correct(admin(), "leeds", "2025-04-20", 1200))
    expect correct(admin(), "leeds", "2025-04-20", 1200).status() == 204
    expect count_corrections() == 1
  })
}

// ## The list of corrections

test "corrections are listed oldest first, by store, and with the name of an account that's gone" {
  with_server(() => {
    set_up_closed_week_12()
    ann = add_head_office("ann")
    expect correct(ann, "leeds", "2025-04-26", 5).status() == 204
    expect correct(ann, "bath", "2025-04-20", 460).status() == 204
    expect ann.delete("/stores/leeds/sales/2024-04-21?reason=sent+twice").status() == 204
    expect admin().delete("/accounts/2").status() == 204
    expect admin().get("/corrections").text_at("items.1.store") == "bath"

    first = admin().get("/corrections?store=leeds&limit=1")
    expect first.json_at("items.0.before") == "[]" and first.text_at("items.0.by") == "ann"
    second = admin().get("/corrections?store=leeds&after={first.text_at("next")}")
    expect second.int_at("items.size") == 1 and second.json_at("items.0.after") == "[]"
    expect second.text_at("items.0.reason") == "sent twice"
    expect admin().get("/corrections?store=hull").status() == 404
    expect add_manager("bath").get("/corrections?store=leeds").status() == 404
  })
}

test "a correction shows its account, even one that had the admin's name and is gone" {
  with_server(() => {
    set_up_opening_rush()
    expect close_week(2026, 19).status() == 201
    expect correct(admin(), "leeds", "2026-06-07", 1070).status() == 204
    namesake = add_head_office("admin")
    id = admin().get("/accounts").int_at("items.1.id")
    expect correct(namesake, "leeds", "2026-06-08", 1070).status() == 204
    expect admin().delete("/accounts/{id}").status() == 204

    listed = admin().get("/corrections")
    expect listed.text_at("items.0.by") == "admin" and listed.text_at("items.1.by") == "admin"
    expect listed.int_at("items.0.account") == 1 and listed.int_at("items.1.account") == id

    kill()
    start([])
    next = admin().post("/accounts", `{"name":"admin","role":"head_office"}`).int_at("id")
    expect next != 1 and next != id
  })
}

test "a correction from before they had accounts is listed as it was" {
  saved: [Sql] = [
    "insert into trading_year values (2026, '2026-02-01', 52)",
    "insert into region values ('north', 'North')",
    "insert into department values ('food', 'Food')",
    "insert into store values ('leeds', 'Leeds', 'north', '2015-03-01', 0)",
    "insert into close values (1, 2026, 19, '2026-06-13', '2026-06-15T09:00:00Z', true)",
    "update books set latest_close = 1, closed_to = '2026-06-13'",
    """
      insert into correction (after_close, store, day, before, after, reason, by, at)
      values (1, 'leeds', '2026-06-07',
        jsonb_build_array(jsonb_build_object('department', 'food', 'amount', 5)), '[]',
        'sent twice', 'admin', '2026-06-16T09:00:00Z')
      """,
  ]

  with_upgraded_server(before: :correction_account, saved, () => {
    expect correct(admin(), "leeds", "2026-06-07", 1070).status() == 204
    listed = admin().get("/corrections")
    expect listed.json_at("items.0")
      == `{"store":"leeds","day":"2026-06-07","before":[{"department":"food","amount":5.00}],`
        + `"after":[],"reason":"sent twice","by":"admin","at":"2026-06-16T09:00:00.000Z"}`
    expect listed.int_at("items.1.account") == 1
  })
}
