# Notes

## Open questions about the spec
- **Which date holds when two adjournments are in force?** Say that one to March 1 is vacated,
  another to February 20 follows, and then the first is brought back. The program shows March 1,
  because an adjournment only ever moves a hearing later. The other reading is that the more recent
  order wins.
- **Does a bad entry that's dated after the chosen date stop the calendar?** It does here: the whole
  file is checked, whatever date is chosen.
- **Is a listing known from the start?** Here it has an entry date, as an order does, so that
  listing a new case doesn't change the calendars of earlier days.
- **May an order be dated before the line above it?** Here it may, and it counts from its own date.
  So a backdated order changes what is printed for the days since then.

## Rules that must always hold
1. Nothing entered after the chosen date influences the calendar shown.
2. A hearing's date, room and judge are those that the orders in force give, or else the listing's,
   and the calendar names the order that gave each.
3. Vacating an adjournment undoes only that order, so other changes survive.
4. Vacating a cancellation brings back what it canceled.
5. An adjournment never moves a hearing earlier.
6. A malformed entry, or a reference to an order that doesn't appear earlier, is reported with its
   line number, and no calendar is printed.

## Other rules that a user would notice
- Hearings are sorted by date, and then by the bytes of the case's name. Each case's orders are
  listed in the file's order.
- A hearing stays on the calendar after its date has passed, and an order may be entered after it.
- An order that's already vacated may be vacated again. It returns only when no cancellation of it
  is in force, and until then its status names the lowest of those in the file.
- If two adjournments in force give the same date, the higher in the file is credited.
- A bad line is left out while the rest is checked, so lines that rely on it are reported too. It
  has to be corrected where it stands, since no appended order can mend it.
- A byte-order mark, CR LF line endings and a last line with no ending are accepted.
- A tab or another character in a name that could disturb a terminal is printed as U+FFFD, in the
  tables and in errors. The tables leave out the invisible direction marks U+200E, U+200F
  and U+061C.
