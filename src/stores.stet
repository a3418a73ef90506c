// The routes for stores and their openings.
import error
import json { Json }
import sql { Row }
import time { Date }
import server/db { Page, Tx }
import server/verbs { Verbs }
import ./access { HeadOffice, Heading, User }
import ./fields { Code, Name, Paging, SavedDate }

pub fn add_routes(edit router: access.Router) {
  router.change("PUT /stores/:store", put_store)
  router.query("GET /stores/:store", find)
  router.query("GET /stores", list_stores)
}

type SettlingDays = Int where 0 <= it <= 36_500

pub data Store {
  code: Code,
  name: Name,
  region: Code,
  opened_on: Date,
  settling_days: SettlingDays,
}

pub Store is Json
pub Store is Row { keyed_by = ["code"] }

// Without `settling_days`, a store keeps those that it has, and a new one has 0.
data Opening { name: Name, region: Code, opened_on: SavedDate, settling_days: SettlingDays? }
Opening is Json { null_is_none = false }

fn put_store(office: HeadOffice, edit tx: Tx, store: Code, body: Opening) {
  known = tx.one<Heading>("select * from {access.regions()} where code = {body.region}")
  region = error.check_field("region", known, "isn't a known region")
  tx.execute("""
    insert into {access.stores_to_edit(office)} (code, name, region, opened_on, settling_days)
    values ({store}, {body.name}, {region.code}, {body.opened_on}, {body.settling_days else 0})
    on conflict (code) do update set name = excluded.name, region = excluded.region,
      opened_on = excluded.opened_on,
      settling_days = coalesce({body.settling_days}, store.settling_days)
    """)
}

// Another manager's store gets 404, as if it didn't exist.
pub fn find(user: User, edit tx: Tx, store: Code) -> Store {
  error.found(tx.find<Store>(access.stores(user), store))
}

fn list_stores(user: User, edit tx: Tx, paging: Paging) -> Page<Store> {
  tx.page<Store>(access.stores(user), "code", paging.page())
}
