"""A plain model of the rules in README.md and NOTES.md. It never calls the server, and shares no code
with it. against_model.py compares the two."""
from collections import namedtuple
from datetime import date, timedelta
from decimal import ROUND_HALF_UP, Decimal

day = date.fromisoformat
YEAR = timedelta(364)

# Each disruption is a kind, a first day and any last day. All the dates are text.
Store = namedtuple("Store", "region opened_on settling_days disruptions")


class Calendar:
    """Years of these lengths in weeks, numbered from 2022, and each holiday's dates."""

    def __init__(self, first, lengths, holidays):
        self.years = [(2022 + at, first + timedelta(weeks=sum(lengths[:at])), weeks) for at, weeks in enumerate(lengths)]
        self.weeks = {
            start + timedelta(offset): (year, offset // 7 + 1)
            for year, start, weeks in self.years
            for offset in range(7 * weeks)
        }
        self.holidays = {day(text): name for name, dates in holidays.items() for text in dates}
        self.wanted = self.hand_out()
        self.pairs = {
            now: before for now, (before, _) in self.wanted.items() if before in self.weeks and not self.is_extra(now)
        }
        assert len(set(self.pairs.values())) == len(self.pairs)

    def hand_out(self):
        """Hands out last year's days: to holidays, then by weekday, and then in exchange. Days past
        the calendar's end get their share."""
        moves = [
            (now, before)
            for now, name in self.holidays.items()
            for before, other in self.holidays.items()
            if name == other and abs(now - YEAR - before) <= timedelta(90)
        ]
        wanted = {now: (before, "holiday") for now, before in moves}
        wanted.update({each: (each - YEAR, "weekday") for each in self.weeks if self.are_ordinary(each, each - YEAR)})
        for now, before in moves:
            if now.weekday() == before.weekday() and self.are_ordinary(before + YEAR, now - YEAR):
                wanted[before + YEAR] = (now - YEAR, "holiday_swap")
        return wanted

    def are_ordinary(self, *days):
        return not any(each in self.holidays for each in days)

    def is_extra(self, on):
        return on in self.weeks and self.weeks[on][1] == 53

    def days_of(self, year):
        return [on for on, week in self.weeks.items() if week[0] == year]

    def slots(self, period):
        used = set(self.pairs.values())
        spare = [each - YEAR for each in period if not self.is_extra(each) and each - YEAR in self.weeks]
        return [(each, self.pairs.get(each)) for each in period] + [(None, each) for each in spare if each not in used]

    def why_unpaired(self, slot):
        now, before = slot
        if now and self.is_extra(now):
            return "extra_week"
        if now and (now in self.wanted or now - YEAR not in self.weeks):
            return "no_last_year"
        return "unmatched_holiday" if (now or before) in self.holidays else "displaced_by_holiday"


def growth(sums):
    if sums["last_year"] <= 0:
        return None
    return (100 * (sums["this_year"] / sums["last_year"] - 1)).quantize(Decimal("0.01"), ROUND_HALF_UP)


class Model:
    """What has been recorded about a chain, and what its reports should say."""

    def __init__(self, calendar, stores, departments):
        self.calendar = calendar
        self.stores = dict(stores)
        self.departments = departments
        self.sales = {}  # For each store and day that was submitted, each department's amount.

    def stores_in(self, region):
        return [code for code, store in self.stores.items() if store.region == region]

    def sold(self, store, on):
        return self.sales.get((store, on), {})

    def faults(self, store, on):
        """Returns every reason why the store's day doesn't qualify."""
        _, opened, settling, disruptions = self.stores[store]
        found = {kind for kind, first, last in disruptions if day(first) <= on <= day(last or "9999-01-01")}
        if on < day(opened) + timedelta(settling):
            found.add("not_yet_open" if on < day(opened) else "settling_in")
        if (store, on) not in self.sales:
            found.add("not_submitted")
        elif not any(self.sales[store, on].values()):
            found.add("no_trade")
        return found

    def first_fault(self, store, slot):
        """Returns the reason that a slot is left out for, and the day at fault, in NOTES.md's order."""
        if not all(slot):
            return self.calendar.why_unpaired(slot), slot[0] or slot[1]
        order = [(reason, on) for on in slot for reason in ["not_yet_open", "closure", "refit", "settling_in"]]
        order += [(reason, on) for reason in ["not_submitted", "no_trade"] for on in slot]
        return next((reason, on) for reason, on in order if reason in self.faults(store, on))

    def is_compared(self, store, slot):
        return all(on and not self.faults(store, on) for on in slot)

    def figures(self, period, stores, departments=None):
        sums = {part: {"this_year": Decimal(0), "last_year": Decimal(0)} for part in ["comparable", "excluded", "total"]}
        for slot in self.calendar.slots(period):
            for store in stores:
                part = "comparable" if self.is_compared(store, slot) else "excluded"
                for side, on in zip(["this_year", "last_year"], slot):
                    amount = sum(self.sold(store, on).get(each, 0) for each in departments or self.departments)
                    sums[part][side] += amount
                    sums["total"][side] += amount
        return {**sums, "growth_percent": growth(sums["comparable"]), "total_growth_percent": growth(sums["total"])}

    def standings(self, period):
        """Returns one side of a restatement, for every store."""
        return {code: {"region": store.region, "sales": self.figures(period, [code])} for code, store in self.stores.items()}

    def last_trading_year(self, period, stores):
        """Returns none unless the period is a whole year, and the calendar has the one before."""
        calendar = self.calendar
        year, _ = calendar.weeks[period[0]]
        books = calendar.days_of(year - 1)
        if period != calendar.days_of(year) or not books:
            return None

        def entry(on):
            return {"day": str(on), "sales": sum(sum(self.sold(store, on).values()) for store in stores)}

        def why_omitted(on):
            if any(before == on and now not in period for now, before in calendar.pairs.items()):
                return "paired_in_another_year"
            assert len(books) == 53 * 7 and on in books[:7], on
            return "restated_week"

        counted = {before for _, before in calendar.slots(period) if before}
        return {
            "year": year - 1,
            "sales": sum(entry(on)["sales"] for on in books),
            "omitted": [{**entry(on), "reason": why_omitted(on)} for on in books if on not in counted],
            "borrowed": [entry(on) for on in sorted(counted - set(books))],
        }
