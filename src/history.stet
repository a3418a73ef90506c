// The rows that a report reads: today's, or those of the moment of a close.
//
// A close keeps a copy of all that head office had recorded, which is small. It doesn't copy the
// sales, since a closed day's can only change by a correction, which keeps what they were.
import sql { Row }
import time { Date }
import server/db { Tx }
import ./access { Close, Corrections, Heading, HeadOffice, HolidayRow, User, YearRow }
import ./core/qualifying { DisruptionKind }
import ./core/sales { Money }
import ./fields { Code }
import ./stores { Store }

pub type AsOf = now | close(Close)

// A close keeps the rules that it was made under.
pub fn AsOf.leaves_out_zeros(self) -> Bool {
  match self {
    :now => true
    :close(close) => close.leaves_out_zeros
  }
}

pub fn keep_records(office: HeadOffice, edit tx: Tx, close: Int) {
  to = access.closed_records_to_add(office)
  tx.execute("""
    insert into {to.years} (close, year, first_day, weeks)
    select {close}, year, first_day, weeks from {access.years()}
    """)
  tx.execute("""
    insert into {to.holidays} (close, day, name) select {close}, day, name from {access.holidays()}
    """)
  tx.execute("""
    insert into {to.regions} (close, code, name) select {close}, code, name from {access.regions()}
    """)
  tx.execute("""
    insert into {to.stores} (close, code, name, region, opened_on, settling_days)
    select {close}, code, name, region, opened_on, settling_days
    from {access.stores_to_edit(office)}
    """)
  tx.execute("""
    insert into {to.disruptions} (close, id, store, kind, first_day, last_day)
    select {close}, id, store, kind, first_day, last_day from {access.disruptions_to_edit(office)}
    """)
}

pub fn AsOf.years(self) -> sql.Rows<YearRow> {
  match self {
    :now => access.years()
    :close(close) => "select year, first_day, weeks from {access.closed_years(close)}"
  }
}

pub fn AsOf.holidays(self) -> sql.Rows<HolidayRow> {
  match self {
    :now => access.holidays()
    :close(close) => "select day, name from {access.closed_holidays(close)}"
  }
}

pub fn AsOf.regions(self) -> sql.Rows<Heading> {
  match self {
    :now => access.regions()
    :close(close) => "select code, name from {access.closed_regions(close)}"
  }
}

pub fn AsOf.stores(self, user: User) -> sql.Rows<Store> {
  match self {
    :now => "select * from {access.stores(user)}"
    :close(close) => "select * from {access.closed_stores(user, close)}"
  }
}

pub data DisruptionRow is Row {
  store: Code,
  kind: DisruptionKind,
  first_day: Date,
  last_day: Date?,
}

pub fn AsOf.disruptions(self, user: User) -> sql.Rows<DisruptionRow> {
  match self {
    :now => "select * from {access.disruptions(user)}"
    :close(close) => "select * from {access.closed_disruptions(user, close)}"
  }
}

pub data SaleRow is Row { day: Date, department: Text, amount: Money }

// For a close, these have to be days that it closed. One that has been corrected since had the
// lines from before the first of those corrections.
pub fn AsOf.sales(self, user: User, store: Code, dates: [Date]) -> sql.Rows<SaleRow> {
  :close(close) = self else {
    return """
      select day, department, amount from {access.sales(user)}
      where store = {store} and day = any({dates}::date[])
      """
  }

  since = corrections_since(user, close, dates).where("store = {store}")
  """
    select day, department, amount from {access.sales(user)}
    where store = {store} and day = any({dates}::date[])
      and day not in (select correction.day from {since})
    union all
    select earliest.day, line.department, line.amount
    from (
      select distinct on (correction.day) correction.day, correction.before
      from {since} order by correction.day, correction.id
    ) earliest,
      jsonb_to_recordset(earliest.before) as line (department text, amount numeric(12, 2))
    """
}

// Returns those of the stores that have had one of these days corrected since.
pub fn AsOf.corrected_since(
  self,
  user: User,
  edit tx: Tx,
  among: [Code],
  dates: [Date],
) -> Set<Code> {
  :close(close) = self else return Set()
  since = corrections_since(user, close, dates)
  Set.of(tx.all<Code>("select distinct store from {since} where store = any({among})"))
}

fn corrections_since(user: User, close: Close, dates: [Date]) -> sql.Rows<Corrections> {
  access.corrections(user).where("after_close >= {close.number} and day = any({dates}::date[])")
}
