// The routes for reports. Each is worked out afresh, from one snapshot of the database.
import server/http
import server/verbs { Verbs }
import ./access
import ./reports/exclusions { list_exclusions }
import ./reports/growth { show_growth }
import ./reports/pairs { show_pairs }
import ./reports/restatements { list_restatement }

pub fn add_routes(edit router: access.Router) {
  router.query("GET /reports/pairs", show_pairs)

  // A large chain's year is millions of rows.
  router.with(http.Options { time_limit: 5m, cpu: 60s }, long => {
    long.read("GET /reports/growth", show_growth)
    long.query("GET /reports/exclusions", list_exclusions)
    long.read("GET /reports/restatement", list_restatement)
  })
}
