// Accounts and their tokens.
import tasks
import ../main { admin, with_server, with_token }
import ./helpers { add_head_office, add_manager, open_store }

with main

test "a manager has a store, and head office has none" {
  with_server(() => {
    open_store("york")
    for (body, status) in [
      (`{"name":"Ann","role":"manager"}`, 400),
      (`{"name":"Ann","role":"manager","store":"leeds"}`, 400),
      (`{"name":"Ann","role":"head_office","store":"york"}`, 400),
      (`{"name":"Ann","role":"head_office"}`, 201),
    ] {
      expect admin().post("/accounts", body).status() == status
    }

    ann = with_token("ann", admin().post("/accounts/2/token", "").text_at("token"))
    expect ann.get("/stores/york").status() == 200 and ann.get("/accounts").status() == 200
  })
}

test "a token ends when it's replaced, or its account is removed" {
  with_server(() => {
    open_store("york")
    (first, second) = (add_manager("york"), add_manager("york"))
    expect admin().post("/accounts/2/token", "").status() == 201
    expect first.get("/stores").status() == 401 and second.get("/stores").status() == 200
    expect admin().delete("/accounts/3").status() == 204
    expect second.get("/stores").status() == 401
    expect admin().get("/accounts").json_at("items.1")
      == `{"id":2,"name":"york","role":"manager","store":"york"}`
    expect admin().delete("/accounts/1").status() == 409
    expect admin().post("/accounts/1/token", "").status() == 409
  })
}

test "of two people who remove each other at once, one is left" {
  with_server(() => {
    people = [add_head_office("ann"), add_head_office("bob")]
    statuses = simulate(only: [], () => {
      tasks.map_index(2, at => people[at].delete("/accounts/{3 - at}").status())
    })

    expect statuses.sorted() == [204, 401]
  })
}
