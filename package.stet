stet 55 sha384:26ddffcae810c9e652173bd82c143449b901fbec22662ef3d37be99e9c436ea6b13803723d2f2c6d0cbd96cded67af8a

// All that this program may access. If its code needs more, stet check says what to add.
limits src/main.stet
  may listen on ($HOST or 127.0.0.1):($PORT or 8080)
  may connect to $DATABASE_URL

  // One file says which rows a statement can reach. Plain SQL could reach any.
  only src/access may use server/tables
  nobody may use db.unchecked

  // Locking the books' row takes no role, so nothing else may be done with it.
  only src/locks may use src/access.books_to_lock

  // The library knows a caller from when their request arrived, and their access may have ended
  // since. So each route takes one of src/access's callers, and works in the transaction that
  // checks them. Only growth and restatements wait first, and they check them again.
  nobody may use http.SignedIn.admit, http.Staff.admit, http.MaybeStaff.admit, verbs.HasRole.admit
  nobody may use verbs.Verbs.write
  only src/reports may use verbs.Verbs.read
