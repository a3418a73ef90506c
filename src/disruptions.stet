// The routes for a store's refits and closures. They may overlap.
import error
import json { Json }
import sql { Row }
import time { Date }
import server/db { Page, Tx }
import server/http { Created }
import server/row
import server/verbs { Verbs }
import ./access { HeadOffice, User }
import ./core/qualifying { DisruptionKind }
import ./fields { Code, Paging, SavedDate }
import ./locks
import ./stores

pub fn add_routes(edit router: access.Router) {
  router.change("POST /stores/:store/disruptions", add_disruption)
  router.query("GET /stores/:store/disruptions", list_disruptions)
  router.change("PUT /stores/:store/disruptions/:id", replace_disruption)
  router.change("DELETE /stores/:store/disruptions/:id", remove_disruption)
}

data Details is Json { kind: DisruptionKind, first_day: SavedDate, last_day: SavedDate? }

fn Details.check_order(self) {
  if @last_day is some(last) and last < @first_day {
    fail error.with_field(error.bad_request("can't be before first_day"), "last_day")
  }
}

data Recorded is Json, Row { id: Int, kind: DisruptionKind, first_day: Date, last_day: Date? }

fn add_disruption(office: HeadOffice, edit tx: Tx, store: Code, new: Details) -> Created<Recorded> {
  _ = stores.find(office.user, edit tx, store)
  new.check_order()
  locks.take_turn_to_add(edit tx, :disruptions)
  Created(row.required(tx.execute_one<Recorded>("""
    insert into {access.disruptions_to_edit(office)} (store, kind, first_day, last_day)
    values ({store}, {new.kind}, {new.first_day}, {new.last_day}) returning *
    """)))
}

fn list_disruptions(user: User, edit tx: Tx, store: Code, paging: Paging) -> Page<Recorded> {
  _ = stores.find(user, edit tx, store)
  tx.page<Recorded>(access.disruptions(user).where("store = {store}"), "id", paging.page())
}

fn replace_disruption(office: HeadOffice, edit tx: Tx, store: Code, id: Int, new: Details) {
  new.check_order()
  tx.must_change("""
    update {access.disruptions_to_edit(office)}
    set kind = {new.kind}, first_day = {new.first_day}, last_day = {new.last_day}
    where store = {store} and id = {id}
    """)
}

fn remove_disruption(office: HeadOffice, edit tx: Tx, store: Code, id: Int) {
  tx.must_change(
    "delete from {access.disruptions_to_edit(office)} where store = {store} and id = {id}"
  )
}
