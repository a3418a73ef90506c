// What a report may be asked for, apart from its period, which is in ../periods.stet.
import error
import format
import sql
import url
import server/db { Tx }
import server/http
import ../access { Heading, User }
import ../calendars
import ../closes
import ../core/calendar { Calendar }
import ../core/days { Period }
import ../core/slots { Slot, has_no_repeats, line_up }
import ../fields { Code }
import ../history { AsOf }
import ../periods { WantedPeriod }
import ../stores { Store }

// The library skips a parameter that's unknown or empty, so `regoin=north` would get the whole
// chain's figures. A handler passes all of its query's records, whose fields are what it takes.
pub fn check_parameters<Queries: record of http.Query>(request: http.Request, .._wanted: Queries) {
  (_, query) = request.target().cut('?')
  for parameter in url.parse_query(query else return) {
    name = parameter.name
    if not names_in<Queries>.has(name) {
      fail error.with_field(error.bad_request("isn't a parameter of this report"), name)
    }

    if parameter.value.is_blank() {
      fail error.with_field(error.bad_request("needs a value"), name)
    }
  }
}

const names_in<Queries: record of http.Query>: List<Str> = {
  var names = List<Str>()
  for part<Query> in Queries { names.append(format.names_of<Query, http.InQuery>()) }
  names
}

pub data WantedClose is http.Query { close: Int? }

// What a report covers, by the calendar of the moment that it's for.
pub data Scope { as_of: AsOf, calendar: Calendar, period: Period, slots: List<Slot> }

pub fn Scope.read(edit tx: Tx, wanted: WantedPeriod, number: Int?) -> Scope {
  claim if succeeds { (result.as_of is :now) == (number is none) }
  claim if succeeds and result.as_of is :close(known) {
    result.period.last <= known.last_day.day_number()
  }

  claim if succeeds { has_no_repeats(result.slots) }

  as_of: AsOf = if number is some(known) { :close(closes.find(edit tx, known)) } else { :now }
  calendar = calendars.load(edit tx, as_of)
  period = wanted.within(calendar)
  if as_of is :close(close) and period.last > close.last_day.day_number() {
    fail error.conflict("that period ends after the close's last day", code: "not_closed")
  }

  Scope { as_of, calendar, period, slots: line_up(calendar, period) }
}

pub data WantedStores is http.Query { region: Code?, store: Code? }

// A misspelled code gets 404, since an empty report would look like an answer.
pub fn WantedStores.check_known(self, user: User, edit tx: Tx, as_of: AsOf) {
  if @region is some(region) {
    _ = error.found(tx.one<Heading>("select * from {as_of.regions()} where code = {region}"))
  }

  if @store is some(store) { _ = error.found(tx.find<Store>(as_of.stores(user), store)) }
}

pub fn WantedStores.rows(self, user: User, as_of: AsOf) -> sql.Rows<Store> {
  var rows = as_of.stores(user)
  if @region is some(region) { rows = rows.where("region = {region}") }
  if @store is some(store) { rows = rows.where("code = {store}") }
  rows
}
