"""Sets up the chains that the scripts try."""
from datetime import date, timedelta

from server import call, run_sql


def first_day_of(year):
    """Every trading year has 52 weeks."""
    return date(2025, 2, 2) + timedelta(weeks=52 * (year - 2025))


def last_day_of(year):
    return first_day_of(year + 1) - timedelta(1)


def add_years(*years):
    for year in years:
        call("PUT", f"/calendar/years/{year}", {"first_day": str(first_day_of(year)), "weeks": 52})


def put_store(code, region):
    """The store opened long ago. If it's already there, it moves to the region."""
    call("PUT", f"/stores/{code}", {"name": code, "region": region, "opened_on": "2015-01-01"})


def add_departments(count):
    """Their codes are d1, d2 and so on."""
    run_sql(f"insert into department select 'd' || n, 'A department' from generate_series(1, {count}) n")


def spread_stores(count):
    """Adds store-1, store-2 and so on, each in the one of ten regions that has its last digit."""
    run_sql(f"""
        insert into region select 'region-' || n, 'A region' from generate_series(0, 9) n;
        insert into store select 'store-' || n, 'A store', 'region-' || n % 10, '2020-01-01', 0
          from generate_series(1, {count}) n""")


def sell_daily(first_day, last_day, departments, amount):
    """Has every store sell the amount in each of the first departments. The sales are added a day at
    a time, as they'd really be laid out."""
    run_sql(f"""
        insert into sale select code, date '{first_day}' + n, 'd' || d, {amount}
          from generate_series(0, {(last_day - first_day).days}) n, store, generate_series(1, {departments}) d
          order by n, code;
        analyze sale""")


def skip_checks_on_sales():
    """Checking each sale's store and department would take most of a large chain's loading."""
    run_sql("alter table sale drop constraint sale_store_fkey, drop constraint sale_department_fkey")
