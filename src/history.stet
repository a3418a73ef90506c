// The rows that a report reads: today's, or those of the moment of a close.
//
// A close keeps a copy of all that head office had recorded, which is small. It doesn't copy the
// sales, since a closed day's can only change by a correction, which keeps what they were.
import sql { Row }
import time { Date }
import server/db { Tx }
import ./access { Close, Corrections, Heading, HeadOffice, HolidayRow, User, YearRow }
import ./core/days { Day, date_of }
import ./core/qualifying { DisruptionKind }
import ./core/sales { Money }
import ./fields { Code }
import ./stores { Store }

pub type AsOf = now | close(Close)

// A close keeps the rules that it was made under.
pub fn AsOf.leaves_out_zeros(self) -> Bool {
  match self {
    :now => true
    :close(close) => close.leaves_out_zeros
  }
}

pub fn keep_records(office: HeadOffice, edit tx: Tx, close: Int) {
  to = access.closed_records_to_add(office)
  tx.execute("""
    insert into {to.years} (close, year, first_day, weeks)
    select {close}, year, first_day, weeks from {access.years()}
    """)
  tx.execute("""
    insert into {to.holidays} (close, day, name) select {close}, day, name from {access.holidays()}
    """)
  tx.execute("""
    insert into {to.regions} (close, code, name) select {close}, code, name from {access.regions()}
    """)
  tx.execute("""
    insert into {to.stores} (close, code, name, region, opened_on, settling_days)
    select {close}, code, name, region, opened_on, settling_days
    from {access.stores(office.user)}
    """)
  tx.execute("""
    insert into {to.disruptions} (close, id, store, kind, first_day, last_day)
    select {close}, id, store, kind, first_day, last_day from {access.disruptions(office.user)}
    """)
}

pub fn AsOf.years(self) -> sql.Rows<YearRow> {
  match self {
    :now => access.years()
    :close(close) => "select year, first_day, weeks from {access.closed_years(close)}"
  }
}

pub fn AsOf.holidays(self) -> sql.Rows<HolidayRow> {
  match self {
    :now => access.holidays()
    :close(close) => "select day, name from {access.closed_holidays(close)}"
  }
}

pub fn AsOf.regions(self) -> sql.Rows<Heading> {
  match self {
    :now => access.regions()
    :close(close) => "select code, name from {access.closed_regions(close)}"
  }
}

pub fn AsOf.stores(self, user: User) -> sql.Rows<Store> {
  match self {
    :now => "select * from {access.stores(user)}"
    :close(close) => "select * from {access.closed_stores(user, close)}"
  }
}

pub data DisruptionRow is Row {
  store: Code,
  kind: DisruptionKind,
  first_day: Date,
  last_day: Date?,
}

pub fn AsOf.disruptions(self, user: User) -> sql.Rows<DisruptionRow> {
  match self {
    :now => "select * from {access.disruptions(user)}"
    :close(close) => "select * from {access.closed_disruptions(user, close)}"
  }
}

pub data SaleRow is Row { day: Date, department: Text, amount: Money }

// Where to read any store's sales on some days.
pub type SalesSource {
  as_of: AsOf,
  dates: List<Date>,

  // For a close, some stores that have had none of those days corrected since.
  uncorrected: Set<Code>,
}

// `among` has the stores that will be read. For a close, the days have to be ones that it closed.
pub fn AsOf.sales(self, user: User, edit tx: Tx, among: [Code], days: [Day]) -> SalesSource {
  dates = days.map(day => date_of(day))
  :close(close) = self else return SalesSource { as_of: self, dates, uncorrected: Set() }
  since = corrections_since(user, close, dates)
  corrected = Set.of(tx.all<Code>("select distinct store from {since} where store = any({among})"))
  SalesSource { as_of: self, dates, uncorrected: Set.of(among).difference(corrected) }
}

// With no correction since a close, today's sales are that close's, and are quicker to read.
pub fn SalesSource.rows(self, user: User, store: Code) -> sql.Rows<SaleRow> {
  match @as_of {
    :close(close) if not @uncorrected.has(store) => sales_at(close, user, store, @dates)
    :close(_) | :now => """
      select day, department, amount from {access.sales(user)}
      where store = {store} and day = any({@dates}::date[])
      """
  }
}

// A day that has been corrected since had the lines from before the first of those corrections.
fn sales_at(close: Close, user: User, store: Code, dates: [Date]) -> sql.Rows<SaleRow> {
  since = corrections_since(user, close, dates).where("store = {store}")
  """
    select day, department, amount from {access.sales(user)}
    where store = {store} and day = any({dates}::date[])
      and day not in (select correction.day from {since})
    union all
    select earliest.day, line.department, line.amount
    from (
      select distinct on (correction.day) correction.day, correction.before
      from {since} order by correction.day, correction.id
    ) earliest,
      jsonb_to_recordset(earliest.before) as line (department text, amount numeric(12, 2))
    """
}

fn corrections_since(user: User, close: Close, dates: [Date]) -> sql.Rows<Corrections> {
  access.corrections(user).where("after_close >= {close.number} and day = any({dates}::date[])")
}
