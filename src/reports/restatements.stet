// The report of the stores whose figures have changed since a close.
import error
import sql
import server/db { Page, PageRequest, Tx }
import server/http
import server/owned
import ../access { Stores, User }
import ../comparison { Comparer }
import ../core/restatement { Restated }
import ../history { AsOf }
import ../periods { WantedPeriod }
import ../stores { Store }
import ./parameters { Scope, WantedClose, WantedStores, check_parameters }
import ./queue

pub fn list_restatement(
  user: User,
  request: http.Request,
  wanted: WantedPeriod,
  at: WantedClose,
  among: WantedStores,
  paging: owned.Wanted<50>,
) -> Page<Restated> {
  check_parameters(request, wanted, at, among, paging)
  close = error.check_field("close", at.close, "is needed")
  queue.run_in_turn(user, (caller, tx) => {
    restate(caller, edit tx, wanted, close, among, paging.page())
  })
}

fn restate(
  user: User,
  edit tx: Tx,
  wanted: WantedPeriod,
  close: Int,
  among: WantedStores,
  paging: PageRequest,
) -> Page<Restated> {
  (closed, now) = (Scope.read(edit tx, wanted, close), Scope.read(edit tx, wanted, none))
  among.check_known(user, edit tx, :now)
  chosen = stores_then_or_now(user, among, closed.as_of)

  // One change more than a page holds shows that there's another page.
  changes = first_changes(user, edit tx, closed, now, chosen, paging.after, paging.limit + 1)
  page_of(user, edit tx, changes, paging.limit)
}

// No store or region is ever removed, so today's are all that there have been. A store that has
// moved belongs to the restatements of both its regions.
fn stores_then_or_now(user: User, among: WantedStores, closed: AsOf) -> sql.Rows<Stores> {
  access.stores(user).where("""
    code in (select code from {among.rows(user, closed)})
    or code in (select code from {among.rows(user, :now)})
    """)
}

const stores_at_a_time = 100

// Goes through the stores in order from the cursor `after`, until it has found `most` changes.
fn first_changes(
  user: User,
  edit tx: Tx,
  closed: Scope,
  now: Scope,
  chosen: sql.Rows<Stores>,
  take after: Text?,
  most: Int,
) -> List<Restated> {
  var changes = List<Restated>(), cursor = after
  loop {
    batch = tx.page<Store>(chosen, "code", PageRequest { after: cursor, limit: stores_at_a_time })
    both = ThenAndNow.read(user, edit tx, closed, now, batch.items)
    for store in batch.items {
      if both.change_at(user, edit tx, store) is some(change) { changes.push(change) }
      if changes.size == most { return changes }
    }

    cursor = batch.next else return changes
  }
}

// Compares some stores as they were at a close, and as they are today.
data ThenAndNow { closed: Comparer, now: Comparer }

fn ThenAndNow.read(
  user: User,
  edit tx: Tx,
  closed: Scope,
  now: Scope,
  stores: [Store],
) -> ThenAndNow {
  codes = stores.map(store => store.code)
  as_closed = tx.all<Store>("select * from {closed.as_of.stores(user)} where code = any({codes})")
  ThenAndNow {
    closed: Comparer.read(user, edit tx, closed.as_of, as_closed, closed.slots),
    now: Comparer.read(user, edit tx, now.as_of, stores, now.slots),
  }
}

fn ThenAndNow.change_at(self, user: User, edit tx: Tx, store: Store) -> Restated? {
  as_closed = @closed.stores.first_where(each => each.code == store.code)
  before = as_closed.map(known => @closed.standing(user, edit tx, known))
  Restated.of(store.code, before, @now.standing(user, edit tx, store))
}

fn page_of(user: User, edit tx: Tx, changes: [Restated], limit: Int) -> Page<Restated> {
  if changes.size <= limit { return Page { items: changes, next: none } }

  // Only a query can make a cursor, so this pages through the two stores at the page's edge.
  edge = [changes[limit - 1].store, changes[limit].store]
  rows = access.stores(user).where("code = any({edge})")
  Page {
    items: changes[..limit],
    next: tx.page<Store>(rows, "code", PageRequest { limit: 1 }).next,
  }
}
