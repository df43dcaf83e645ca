# Notes

## Rules that must always hold
1. No valid entry made after the chosen date influences a calendar, a list or a lookup, or whether a
   room or a judge is known.
2. A hearing's date, room and judge are those that the orders in force give, or else the listing's,
   and the calendar names the order that gave each.
3. Vacating an adjournment undoes only that order, so other changes survive.
4. Vacating a cancellation brings back what it canceled.
5. An adjournment never moves a hearing earlier.
6. A malformed entry, or a reference to an order that doesn't appear earlier, is reported with its
   line number, and no calendar is printed.
7. No two cases, and no two orders of one case, have the same name, in the sense that README.md
   gives under "Names".
8. Respelling a name never changes the calendar that's printed, whether the name is an order's case,
   its target or the case of a lookup.
9. No accepted listing or adjournment is for a day before it was entered.
10. No accepted room or judge holds a remark: a `#` at its end, or before a plain space or a tab.
11. A list or a lookup never disagrees with the whole calendar of the same date. A list gives each
    hearing the same setting and sources. A lookup has exactly the calendar's rows for its case,
    cell for cell, and no other case's.
12. A hearing that fitted a list's choices on any calendar, up to and including the chosen date's,
    is in exactly one of the list's two tables, and no other hearing is in either. `--since DAY`
    then leaves out exactly the moves whose `Moved` is before DAY.
13. A list is printed only for a known room and judge.

## Other rules that a user would notice
- Hearings are sorted by date, and then by the bytes of the case's name as its listing spells it.
  Each case's orders are listed in the file's order.
- An error spells a name as the line that it reports does.
- A hearing stays on the calendar after its date has passed. An order may still be entered then, and
  can move it off a list.
- An order that's already vacated may be vacated again. Its status names the lowest in the file of
  its cancellations that are in force.
- If two adjournments in force give the same date, the higher in the file is credited.
- A bad line is left out while the rest is checked, so lines that rely on it are reported too. It
  has to be corrected where it stands, since no appended order can mend it.
- A byte-order mark and CR LF line endings are accepted, since clerks' editors save files that way.
- A tab or another character in a name that could disturb a terminal is printed as U+FFFD, in the
  tables, in the second line of a list or a lookup, and in errors. All but the errors leave out the
  name's own invisible direction marks, U+200E, U+200F and U+061C.
- A list's `--through` may be the same day as its `--on`, and its second line then gives both.
