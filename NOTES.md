# Notes

## Open questions
SPEC.md is silent on these. Each has the answer that the service gives today.

- **How long is a store new?** Until its counterpart days fall on or after its opening, which takes
  52 weeks. Head office can give a store `settling_days` to leave out its opening rush as well.
- **What happens around a 53-week year?** Week 53 is left out. The year after it still looks back
  364 days, so its week 1 meets the long year's week 2 (a "restated" calendar).
- **What about the ordinary day whose counterpart a holiday took?** It takes the day that the
  holiday gave up, if that's an ordinary day on the same weekday, as it is when Easter moves.
  Otherwise it's left out, as one day beside Christmas is.
- **Does a refit of one department spoil the whole store's day?** Yes. The spec compares a store's
  day, so a refit or a closure is always the whole store's.
- **Can a manager correct an old day?** Yes, at any time. No period is ever locked, so a report
  shows what's known now, and can differ from the same report last week.

## Rules that must always hold
1. A store's day is compared only when both it and its counterpart qualify: the store was open and
   settled, had no refit or closure, and submitted its sales.
2. No day serves as a counterpart twice, in one report or across reports.
3. A holiday is only compared with the same holiday, and any other day with an ordinary day on the
   same weekday.
4. Comparable and excluded sales add up to total sales exactly, in both years, and everything that's
   left out is listed with its reason.
5. Growth comes from summed sales, never from averaged percentages.
6. A day's sales count once, however often they're sent.
7. A manager sees and changes only their own store's sales, and only head office changes what
   qualifies.
