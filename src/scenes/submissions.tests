// A store's sales for a day that isn't closed.
import tasks
import server/scenarios { kill, start, wait }
import server/test_db
import ../main { admin, with_server }
import ./helpers { add_manager, record, submission, submit }
import ./samples { set_up_chain, set_up_lone_store }

with main

test "a submission replaces the whole day, outlasts a restart, and can be withdrawn" {
  with_server(() => {
    set_up_chain()
    (manager, path) = (add_manager("york"), "/stores/york/sales/2027-02-28")
    expect submit(manager, "york", "2027-02-28", ["food 10", "toys 5"]).status() == 204
    expect submit(manager, "york", "2027-02-28", ["toys -0.5"]).status() == 204
    kill()
    start([])
    expect manager.get(path).body == submission(["toys -0.50"])
    expect manager.delete(path).status() == 204
    expect manager.get(path).status() == 404
  })
}

test "a manager can't submit, see or withdraw another store's sales" {
  with_server(() => {
    set_up_chain()
    (manager, path) = (add_manager("york"), "/stores/leeds/sales/2027-02-28")
    record(path, submission(["food 10"]))
    expect manager.put(path, submission(["food 1"])).status() == 404
    expect manager.get(path).status() == 404 and manager.delete(path).status() == 404
    expect admin().get(path).body == submission(["food 10.00"])
  })
}

test "bad lines are refused, and leave the day as it was" {
  with_server(() => {
    set_up_chain()
    path = "/stores/york/sales/2027-02-28"
    good = submission(["food 9999999999.99", "toys -9999999999.99"])
    record(path, good)
    for (body, field) in [
      (submission([]), "lines"),
      (submission(["food 1", "hats 1"]), "lines[1].department"),
      (submission(["food 1", "food 2"]), "lines[1].department"),
      (submission(["food 1.005"]), "lines[0].amount"),
      (submission(["food 10000000000"]), "lines[0].amount"),
    ] {
      reply = admin().put(path, body)
      expect reply.status() == 400 and reply.text_at("field") == field
    }

    expect admin().get(path).body == good
  })
}

test "a body may have 64 KiB, and no more" {
  with_server(() => {
    set_up_lone_store()
    path = "/stores/leeds/sales/2026-06-08"
    expect admin().put(path, submission(["food 5"]).pad_end(65_536)).status() == 204
    expect admin().put(path, submission(["food 6"]).pad_end(65_537)).status() == 413
    expect admin().get(path).body == submission(["food 5.00"])
  })
}

test "a day has to be in the calendar, and to have begun somewhere" {
  with_server(() => {
    set_up_chain()
    expect submit(admin(), "york", "2025-02-01", ["food 1"]).text_at("code") == "outside_calendar"
    expect submit(admin(), "york", "2027-03-02", ["food 1"]).text_at("code") == "in_the_future"
    wait(1h)
    expect submit(admin(), "york", "2027-03-02", ["food 1"]).status() == 204
  })
}

test "submissions for one day that are sent at once are never mixed" {
  with_server(() => {
    set_up_chain()
    path = "/stores/york/sales/2027-02-28"
    bodies = [
      submission(["food 1.00"]),
      submission(["toys 2.00"]),
      submission(["food 3.00", "toys 4.00"]),
    ]
    simulate(only: [], () => { _ = tasks.map_index(3, i => record(path, bodies[i])) })

    expect bodies.has(admin().get(path).body)
  })
}

test "a retry doesn't count a day twice, even if a reply is lost" {
  with_server(() => {
    set_up_chain()
    _ = simulate(only: [:lost_reply], () => submit(admin(), "york", "2027-02-28", ["food 7"]))
    expect submit(admin(), "york", "2027-02-28", ["food 7"]).status() == 204
    expect test_db.rows("select sum(amount) from sale") == [["7.00"]]
  })
}
