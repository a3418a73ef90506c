// The locks that transactions take in the database. Each holds for every server, and lasts until
// its transaction ends.
import server/db { Tx }
import server/row
import ./access { Books, HeadOffice }

// A list that's paged by a serial id.
pub type SerialList = accounts | corrections | disruptions

type Lock = books | list(SerialList)

// Any number would do that nothing else locks. But don't change one, since servers of two builds
// may share a database.
table number_of(lock: Lock) -> Int {
  :books              => 0x626f6f6b73
  :list(:accounts)    => 0x6c69737401
  :list(:corrections) => 0x6c69737402
  :list(:disruptions) => 0x6c69737403
}

claim every one: Lock {
  every other: Lock { one == other or number_of(one) != number_of(other) }
}

// Keeps the books as they are. A close waits for this transaction, and if one has been saved since
// it began, it's run again. Being serializable isn't enough: that would let it count as before a
// close, and yet be saved after the close's first report.
//
// The advisory lock is a queue. The row's lock has none, so a close could wait for as long as
// submissions kept overlapping.
pub fn hold_books(edit tx: Tx) -> Books {
  tx.execute("select pg_advisory_xact_lock_shared({number_of(:books)})")
  row.required(tx.one<Books>("select * from {access.books_to_lock()} for share"))
}

pub fn hold_books_alone(_: HeadOffice, edit tx: Tx) -> Books {
  tx.execute("select pg_advisory_xact_lock({number_of(:books)})")
  row.required(tx.one<Books>("select * from {access.books_to_lock()} for update"))
}

// Call this before adding to the list. A row gets its id before it's committed, so unless its
// writers take turns, it can appear behind a page that has already been read.
pub fn take_turn_to_add(edit tx: Tx, list: SerialList) {
  tx.execute("select pg_advisory_xact_lock({number_of(:list(list))})")
}
