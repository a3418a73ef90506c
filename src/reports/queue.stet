// A report holds a database connection while it runs, so those that may read the whole chain take
// turns, and leave most of the connections for submissions.
import error
import server/db { Tx }
import server/slots as turns
import ../access { User }

const max_long_reports = 4
const longest_wait = 2m

// Waits for a turn, and then works out a report from one snapshot of the database. The caller's
// access may have ended meanwhile, so `report` is given them as they are in that snapshot.
pub fn run_in_turn<Report: Owned>(
  user: User,
  report: fn(User, edit Tx) -> Report fails error.Error,
) -> Report {
  turns.run_when_free("long reports", () => max_long_reports, longest_wait, () => {
    db.snapshot(tx => report(user.readmit(edit tx), edit tx))
  }) else fail error.unavailable("too many reports are running", code: "busy")
}
