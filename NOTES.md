# Notes

## Open questions about the spec
- Does a `#` begin a remark if a no-break space or an invisible character follows it? The ticket
  says "a space or tab", which is taken to mean U+0020 or U+0009. So `7 # leak` with a no-break
  space after its `#` is still a room's name, though it looks just like one that's refused.

## Rules that must always hold
1. Nothing entered after the chosen date influences the calendar shown, whole or for one case.
2. A hearing's date, room and judge are those that the orders in force give, or else the listing's,
   and the calendar names the order that gave each.
3. Vacating an adjournment undoes only that order, so other changes survive.
4. Vacating a cancellation brings back what it canceled.
5. An adjournment never moves a hearing earlier.
6. A malformed entry, or a reference to an order that doesn't appear earlier, is reported with its
   line number, and no calendar is printed.
7. No two cases, and no two orders of one case, have the same name, in the sense that README.md
   gives under "Names".
8. Respelling a name where an order refers to its case or its target never changes the calendar.
9. No accepted listing or adjournment is for a day before it was entered.
10. A hearing that fitted a list's choices on any calendar that counts, up to and including the
    chosen date's, is in exactly one of the list's two tables. No other hearing is in either.
11. A list never disagrees with the calendar of the same date about a hearing's setting or its
    sources.
12. Nothing entered after the chosen date influences a list.
13. A lookup shows exactly the rows that the whole calendar of the same date has for that case, cell
    for cell, and no other case's.
14. Every spelling of the same name prints the same calendar in a lookup.
15. With `--since DAY`, the moves shown are exactly those shown without it whose `Moved` is DAY or
    later.
16. A list is printed only for a known room and judge, and no valid entry made after the chosen date
    affects whether they're known.
17. No accepted room or judge holds a remark: a `#` at its end, or before a space or a tab.

## Other rules that a user would notice
- Hearings are sorted by date, and then by the bytes of the case's name as its listing spells it.
  Each case's orders are listed in the file's order.
- An error spells a name as the line that it reports does.
- A hearing stays on the calendar after its date has passed, and an order may be entered after it.
  Vacating may restore a date that has passed.
- An order that's already vacated may be vacated again. It returns only when no cancellation of it
  is in force, and until then its status names the lowest of those in the file.
- Of two adjournments in force, the later hearing date holds, even if the other order is newer. If
  they give the same date, the higher in the file is credited.
- A listing is known from its entry date, so a new case doesn't change earlier days' calendars.
- A backdated order counts from its own date, so it changes what's printed for the days since then.
- An entry date far in the future is accepted, since the answer mustn't depend on today's date.
- A bad entry stops the calendar, a list or a lookup, whatever date is chosen and whichever case
  it's about.
- A bad line is left out while the rest is checked, so lines that rely on it are reported too. It
  has to be corrected where it stands, since no appended order can mend it.
- A byte-order mark, CR LF line endings and a last line with no ending are accepted, since clerks'
  editors save files that way.
- A tab or another character in a name that could disturb a terminal is printed as U+FFFD, in the
  tables, in the second line of a list or a lookup, and in errors. All but the errors leave out the
  name's own invisible direction marks, U+200E, U+200F and U+061C.
- A list's `--through` may be the same day as its `--on`, and its second line then gives both.
- A hearing can move off a list after its own date has passed, since an order may be entered then.
