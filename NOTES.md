# Notes

## Open questions about the spec
- **Which date holds when two adjournments are in force?** Say that one to March 1 is vacated,
  another to February 20 follows, and then the first is brought back. The program shows March 1,
  because an adjournment only ever moves a hearing later. The other reading is that the more recent
  order wins.
- **Does a bad entry that's dated after the chosen date stop the calendar?** It does here: the whole
  file is checked, whatever date is chosen.
- **Is a listing known from the start?** Here it has an entry date, as an order does, so that
  listing a new case doesn't change the calendars of earlier days.
- **May an order be dated before the line above it?** Here it may, and it counts from its own date.
  So a backdated order changes what is printed for the days since then.

## Rules that must always hold
1. Nothing entered after the chosen date influences the calendar shown.
2. A hearing's date, room and judge are those that the orders in force give, or else the listing's,
   and the calendar names the order that gave each.
3. Vacating an adjournment undoes only that order, so other changes survive.
4. Vacating a cancellation brings back what it canceled.
5. An adjournment never moves a hearing earlier.
6. A malformed entry, or a reference to an order that doesn't appear earlier, is reported with its
   line number, and no calendar is printed.
