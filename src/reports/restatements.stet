// The report of the stores whose figures have changed since a close.
import error
import server/db { Page, PageRequest, Tx }
import server/http
import server/owned
import ../access { User }
import ../comparison { Comparer }
import ../core/restatement { Restated }
import ../core/slots
import ../periods { WantedPeriod }
import ../stores { Store }
import ./parameters { Scope, WantedClose, WantedStores, check_parameters }
import ./queue

pub fn list_restatement(
  user: User,
  request: http.Request,
  wanted: WantedPeriod,
  at: WantedClose,
  among: WantedStores,
  paging: owned.Wanted<50>,
) -> Page<Restated> {
  check_parameters(request, wanted, at, among, paging)
  close = error.check_field("close", at.close, "is needed")
  queue.run_in_turn(user, (caller, tx) => {
    restate(caller, edit tx, wanted, close, among, paging.page())
  })
}

const stores_at_a_time = 100

fn restate(
  user: User,
  edit tx: Tx,
  wanted: WantedPeriod,
  close: Int,
  among: WantedStores,
  paging: PageRequest,
) -> Page<Restated> {
  (closed, now) = (Scope.read(edit tx, wanted, close), Scope.read(edit tx, wanted, none))

  // No store or region is ever removed, so today's are all that there have been. A store that has
  // moved belongs to the restatements of both its regions.
  among.check_known(user, edit tx, :now)
  chosen = access.stores(user).where("""
    code in (select code from {among.rows(user, closed.as_of)})
    or code in (select code from {among.rows(user, :now)})
    """)

  // One change more than a page holds shows that there's another page.
  var changed = List<Restated>(), after = paging.after
  loop {
    batch = tx.page<Store>(chosen, "code", PageRequest { after, limit: stores_at_a_time })
    codes = batch.items.map(store => store.code)
    closed_stores =
      tx.all<Store>("select * from {closed.as_of.stores(user)} where code = any({codes})")
    at_close = Comparer.read(user, edit tx, closed.as_of, closed_stores, closed.slots)
    today = Comparer.read(user, edit tx, :now, batch.items, now.slots)
    for store in batch.items {
      if changed.size > paging.limit { break }
      was = closed_stores.first_where(each => each.code == store.code)
      before = was.map(known => at_close.standing(user, edit tx, known))
      standing = today.standing(user, edit tx, store)
      if Restated.of(store.code, before, standing) is some(entry) { changed.push(entry) }
    }

    after = batch.next
    if after is none or changed.size > paging.limit { break }
  }

  // Paging through just those stores gives the right `next`.
  codes = changed.map(entry => entry.store)
  page = tx.page<Store>(access.stores(user).where("code = any({codes})"), "code", paging)
  changed.truncate(paging.limit)
  Page { items: changed, next: page.next }
}
