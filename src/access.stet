// Who is calling, and which rows they may reach. Every statement takes its tables from here, so a
// handler can't forget the rule.

import error
import json { Json }
import keys
import sql { Row }
import time { Date }
import server/auth
import server/db { Tx }
import server/http { SignedIn, Staff }
import server/row
import server/row_ids
import server/tables
import server/verbs
import ./core/calendar { WeekCount, YearNumber }
import ./core/days { Day }
import ./fields { Code, Name }

// ## Callers

// In order of rank, since the library knows a role by its number.
pub type Role = manager | head_office
pub Role is Json
pub Role is Row

// What a request signed in with. The admin's token is a setting, and every other is stored, as its
// hash.
pub type Credential = admin | token(account: Int, hash: [u8; 32])

pub type Router = http.Router<Credential>

// A migration adds this account, which is head office.
pub const admin_id = 1

data Account is Row { id: Int, role: Role, store: Code? }

pub fn sign_in(request: http.SignInRequest, admin_token: keys.Key) -> auth.SignIn<Credential> {
  proof = auth.verify_key("ADMIN_TOKEN", request.bearer(), admin_token) catch e {
    return auth.key_unavailable(e)
  }

  if proof is not none {
    return auth.by_proof_lookup_with_id(
      proof,
      _ => :found(Credential.admin, Int(Role.head_office)),
      account_id,
    )
  }

  auth.by_hash_with_id(request.bearer(), hash => {
    owner = Accounts.whole().find_by_token<Account>("token_hash", hash) else return :unknown
    :found(Credential.token(owner.id, hash), Int(owner.role))
  }, account_id)
}

fn account_id(credential: Credential) -> Text {
  match credential {
    :admin => "{admin_id}"
    :token(account, _) => "{account}"
  }
}

// A caller in either role, with the stores that they may reach.
pub check User { by: SignedIn<Credential>, reach: Reach }

type Reach = every_store | only(Code)

pub User is verbs.Caller<Credential> {
  checks = ["account"]

  fn admit(take by: SignedIn<Credential>, _given: (), edit tx: Tx) -> User {
    reach = current_reach(by, edit tx)
    User { by, reach }
  }
}

// For a handler that waits after it's admitted, and then begins a transaction of its own.
pub fn User.readmit(self, edit tx: Tx) -> User {
  User { by: @by, reach: current_reach(@by, edit tx) }
}

// Names may repeat, but an id is never given again, even once its account is removed.
pub data Identity is Row { id: Int, name: Name }

pub fn User.identity(self, edit tx: Tx) -> Identity {
  row.required(tx.one<Identity>("select id, name from {Accounts.readable(@by.owner())}"))
}

// `user` is the same caller, for reading what either role may.
pub check HeadOffice { staff: Staff<Credential>, pub readonly user: User }

pub HeadOffice is verbs.Caller<Credential> {
  checks = ["account"]

  fn admit(take staff: Staff<Credential>, _given: (), edit tx: Tx) -> HeadOffice {
    by = http.caller_of_staff(staff)
    user = User { by, reach: current_reach(by, edit tx) }
    if user.reach is not :every_store { fail error.forbidden() }
    HeadOffice { staff, user }
  }
}

// Fails if the account has been removed, or its token replaced, since `sign_in` ran. That was
// before the request's body arrived, and before any wait for a connection.
fn current_reach(by: SignedIn<Credential>, edit tx: Tx) -> Reach {
  hash = match by.id {
    :admin => return :every_store  // Its account can't be changed, nor its token without a restart.
    :token(_, stored) => stored
  }

  account = tx.one<Account>(
    "select * from {Accounts.readable(by.owner())} where token_hash = {hash}"
  ) else fail error.new(401, "that token has ended")
  match account.role {
    :head_office => :every_store
    :manager => :only(account.store else panic("a manager's row has a store"))
  }
}

pub type Accounts {}

Accounts is tables.OfMember {
  name = "account"
  member_column = "id"
}

pub fn accounts(office: HeadOffice) -> sql.Writable<Accounts, sql.Everyone> {
  Accounts.whole().for_staff(office.staff)
}

// ## Tables that everyone reads, and head office keeps

// A region or a department.
pub data Heading is Json, Row { code: Code, name: Name }

pub type Departments {}

Departments is tables.Unowned {
  name = "department"
  Public = Heading
}

pub type Regions {}

Regions is tables.Unowned {
  name = "region"
  Public = Heading
}

pub fn departments() -> sql.Rows<Heading> { Departments.readable() }
pub fn regions() -> sql.Rows<Heading> { Regions.readable() }

pub fn regions_to_edit(office: HeadOffice) -> sql.Writable<Regions, sql.Everyone> {
  Regions.whole().for_staff(office.staff)
}

pub fn departments_to_edit(office: HeadOffice) -> sql.Writable<Departments, sql.Everyone> {
  Departments.whole().for_staff(office.staff)
}

pub data YearRow is Json, Row { year: YearNumber, first_day: Date, weeks: WeekCount }

pub type Years {}

Years is tables.Unowned {
  name = "trading_year"
  Public = YearRow
}

pub data HolidayRow is Json, Row { day: Date, name: Code }

pub type Holidays {}

Holidays is tables.Unowned {
  name = "holiday"
  Public = HolidayRow
}

pub fn years() -> sql.Rows<YearRow> { Years.readable() }
pub fn holidays() -> sql.Rows<HolidayRow> { Holidays.readable() }

pub fn years_to_edit(office: HeadOffice) -> sql.Writable<Years, sql.Everyone> {
  Years.whole().for_staff(office.staff)
}

pub fn holidays_to_edit(office: HeadOffice) -> sql.Writable<Holidays, sql.Everyone> {
  Holidays.whole().for_staff(office.staff)
}

pub data Close is Row {
  number: Int,
  year: Int,
  week: Int,
  last_day: Date,
  closed_at: Moment,
  leaves_out_zeros: Bool = false,  // It's false if the close was made before `no_trade` existed.
}

pub Close is Json { skip leaves_out_zeros }
pub Close is row_ids.Searchable  // A change's reply needs this line once its JSON skips a field.

pub type Closes {}

Closes is tables.Unowned {
  name = "close"
  Public = Close
}

pub fn closes() -> sql.Rows<Close> { Closes.readable() }

pub fn closes_to_add(office: HeadOffice) -> sql.Writable<Closes, sql.Everyone> {
  Closes.whole().for_staff(office.staff)
}

// ## The row that submissions and closes lock

// How far the books are closed. Before the first close, that's number 0, with no day.
pub data Books is Row { latest_close: Int, closed_to: Date? }
Books is tables.Shared { name = "books" }

pub fn Books.last_closed_day(self) -> Day? { @closed_to?.day_number() }

// Only rows that can be written can be locked, so package.stet keeps this to locks.stet.
pub fn books_to_lock() -> sql.Writable<Books, sql.Everyone> { Books.rows() }

pub fn books_to_edit(_: HeadOffice) -> sql.Writable<Books, sql.Everyone> { Books.rows() }

// ## Tables whose rows are about one store

// Narrows a table to the rows that the caller may reach. `is_about` picks out one store's.
fn User.narrow<T: sql.Named>(
  self,
  take rows: sql.Writable<T, sql.Everyone>,
  is_about: fn(Code) -> sql.Where<T>,
) -> sql.Writable<T, sql.Everyone> {
  match @reach {
    :every_store => rows
    :only(store) => rows.restrict_to(is_about(store))
  }
}

pub type Stores {}
Stores is tables.Shared { name = "store" }

pub fn stores(user: User) -> sql.Rows<Stores> {
  user.narrow(Stores.rows(), store => "code = {store}").read_only()
}

pub fn stores_to_edit(_: HeadOffice) -> sql.Writable<Stores, sql.Everyone> { Stores.rows() }

pub type Disruptions {}
Disruptions is tables.Shared { name = "disruption" }

pub fn disruptions(user: User) -> sql.Rows<Disruptions> {
  user.narrow(Disruptions.rows(), store => "store = {store}").read_only()
}

pub fn disruptions_to_edit(_: HeadOffice) -> sql.Writable<Disruptions, sql.Everyone> {
  Disruptions.rows()
}

pub type Sales {}
Sales is tables.Shared { name = "sale" }

// Head office may submit for any store, as when its manager is away.
pub fn sales(user: User) -> sql.Writable<Sales, sql.Everyone> {
  user.narrow(Sales.rows(), store => "store = {store}")
}

pub type Corrections {}
Corrections is tables.Shared { name = "correction" }

pub fn corrections(user: User) -> sql.Rows<Corrections> {
  user.narrow(Corrections.rows(), store => "store = {store}").read_only()
}

// Returns none for a manager, who may not change a closed day.
pub fn corrections_to_add(user: User) -> sql.Writable<Corrections, sql.Everyone>? {
  if user.reach is :every_store { Corrections.rows() } else { none }
}

// ## What head office had recorded at each close

pub type ClosedYears {}
ClosedYears is tables.Shared { name = "closed_year" }

pub fn closed_years(close: Close) -> sql.Rows<ClosedYears> {
  ClosedYears.rows().where("close = {close.number}").read_only()
}

pub type ClosedHolidays {}
ClosedHolidays is tables.Shared { name = "closed_holiday" }

pub fn closed_holidays(close: Close) -> sql.Rows<ClosedHolidays> {
  ClosedHolidays.rows().where("close = {close.number}").read_only()
}

pub type ClosedRegions {}
ClosedRegions is tables.Shared { name = "closed_region" }

pub fn closed_regions(close: Close) -> sql.Rows<ClosedRegions> {
  ClosedRegions.rows().where("close = {close.number}").read_only()
}

pub type ClosedStores {}
ClosedStores is tables.Shared { name = "closed_store" }

pub fn closed_stores(user: User, close: Close) -> sql.Rows<ClosedStores> {
  rows = ClosedStores.rows().where("close = {close.number}")
  user.narrow(rows, store => "code = {store}").read_only()
}

pub type ClosedDisruptions {}
ClosedDisruptions is tables.Shared { name = "closed_disruption" }

pub fn closed_disruptions(user: User, close: Close) -> sql.Rows<ClosedDisruptions> {
  rows = ClosedDisruptions.rows().where("close = {close.number}")
  user.narrow(rows, store => "store = {store}").read_only()
}

pub data ClosedRecords {
  years: sql.Writable<ClosedYears, sql.Everyone>,
  holidays: sql.Writable<ClosedHolidays, sql.Everyone>,
  regions: sql.Writable<ClosedRegions, sql.Everyone>,
  stores: sql.Writable<ClosedStores, sql.Everyone>,
  disruptions: sql.Writable<ClosedDisruptions, sql.Everyone>,
}

pub fn closed_records_to_add(_: HeadOffice) -> ClosedRecords {
  ClosedRecords {
    years: ClosedYears.rows(),
    holidays: ClosedHolidays.rows(),
    regions: ClosedRegions.rows(),
    stores: ClosedStores.rows(),
    disruptions: ClosedDisruptions.rows(),
  }
}
