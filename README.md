# hearings

A court's clerks keep its hearing calendar in a text file that only grows. Each case has a
*listing*, which gives its hearing's date, room and judge. Those three together are the hearing's
*setting*. Dated *orders* are appended below. An order can change the room or the judge, *adjourn*
the hearing to a later date, or *vacate* an earlier order, which cancels its effect.

This program reads that file, and prints the calendar as it was known on any date, showing which
orders produced each setting. It also prints the list for a day, a room or a judge, with the
hearings that have moved off it, and it looks up one case.

## Printing the calendar

The file examples/calendar.txt has two listings and five orders:

    # ENTERED  | CASE   | listing | DATE       | ROOM | JUDGE
    2027-01-04 | CV-101 | listing | 2027-02-10 | 4    | Ames
    2027-01-04 | CR-7   | listing | 2027-02-15 | 2    | Bell

    # ENTERED  | CASE   | ORDER | ACTION  | VALUE
    2027-01-08 | CV-101 | O-1   | adjourn | 2027-03-01
    2027-01-11 | CV-101 | O-2   | room    | 7
    2027-01-12 | CR-7   | O-3   | judge   | Inés Ruiz
    2027-01-14 | CV-101 | O-4   | vacate  | O-1
    2027-01-20 | CV-101 | O-5   | vacate  | O-4

From the project's top folder, build the program and print the calendar as of January 19:

    stet build -o tmp/hearings
    tmp/hearings examples/calendar.txt --as-of 2027-01-19

It prints:

    Hearing calendar as known on 2027-01-19

    Date        Case    Room  Judge      Date from  Room from  Judge from
    2027-02-10  CV-101  7     Ames       listing    O-2        listing
    2027-02-15  CR-7    2     Inés Ruiz  listing    listing    O-3

    Case    Order  Entered     Action                 Status
    CV-101  O-1    2027-01-08  adjourn to 2027-03-01  vacated by O-4
    CV-101  O-2    2027-01-11  room 7                 in force
    CV-101  O-4    2027-01-14  vacate O-1             in force
    CR-7    O-3    2027-01-12  judge Inés Ruiz        in force

The first table gives each hearing's setting, and where each part of it came from. The second gives
the orders that had been entered by then. O-4 has vacated the adjournment, so CV-101 is back on
February 10, and its change of room survives. O-5 brings the adjournment back a day later.

Give `-` as the file to read standard input.

## Writing the file

The file is UTF-8 text, with one entry on each line. An entry has one of these five forms:

    ENTERED | CASE | listing | DATE | ROOM | JUDGE
    ENTERED | CASE | ORDER | adjourn | DATE
    ENTERED | CASE | ORDER | room | ROOM
    ENTERED | CASE | ORDER | judge | JUDGE
    ENTERED | CASE | ORDER | vacate | EARLIER-ORDER

- ENTERED is the day that the entry was made, and DATE is the hearing's. Both are written
  YYYY-MM-DD.
- The other words in capitals are names, and a name is any text without a `|`. Spaces around a field
  are ignored, and no field may be empty. The grammar's own words are written in lower case.
- Capitals don't matter when names are compared, so an order for `cv-1` belongs to `CV-1`.
  [Names](#names) has the whole rule.
- A case is listed once. Its listing may be anywhere above its orders, and not dated after them.
- An order's name must be new to its case, and can't be `listing` in any capitals.
- A listing or an adjournment can't be for a day before its own ENTERED. The same day is allowed. To
  record a past hearing, give the entry its true, earlier date.
- An adjournment must be to a later date than the hearing had on the day that it was entered, going
  by the lines above it.
- `vacate` names an order of the same case that's above it and isn't dated after it. That order may
  be of any kind, including another `vacate`.
- Blank lines and lines that begin with `#` are skipped.
- A remark needs its own line, so a room or a judge can't end in `#`, or have a `#` before a plain
  space or a tab. A `#` anywhere else is ordinary text, as in `Court #4`.

An entry that breaks one of these rules is reported with its line number, and no calendar is
printed. That's so whichever date you choose, and whichever case the entry is about.

### Slips that give no error

- **`7 #leak` is taken for a room's name,** and that hearing isn't on room 7's list. A `#` before a
  no-break space or an invisible character stays part of the name too, though it can look just like
  a remark.
- The program never looks at today's date, so **it can't catch an entry that's dated far in the
  future.** One that's entered as 2072 for 2027 is accepted, and is on no calendar before 2072.
- **Last year's number can go uncaught too.** A listing with 2026 for 2027 in both its dates is
  missing from its day's list, and an order that's entered as 2026 can lose to an older one.
- No order can bring a hearing before its listing's date, so **a listing for too late a day is
  mended only by editing it,** which changes earlier days' calendars too.
- The last line needs no ending, so **a script must end that line before it appends.** Otherwise the
  new entry joins it, and if it's a comment, the entry is lost with no error.

## How a setting is worked out

- Only what was entered on or before the chosen date counts.
- An order is in force unless an order that's itself in force vacates it.
- The room and the judge each come from the most recently entered order in force for that part, or
  else from the listing. Of two orders entered on the same day, the lower in the file wins.
- The date is the latest that an adjournment in force gives, or else the listing's.

So a backdated order counts from its own date, and vacating may restore a date that has passed. The
table of orders calls an order *superseded* if it still stands, but its part of the setting comes
from another.

## Printing a list

    hearings FILE --as-of DATE [--on DAY [--through DAY]] [--room ROOM] [--judge JUDGE]
        [--since DAY]

Any of `--on`, `--room` and `--judge` prints a list in place of the calendar. A setting *fits* if it
meets all of those at once. `--on` chooses one hearing date, or with `--through` a span that
includes both ends. Rooms and judges match as [names](#names) do, so `INÉS RUIZ` finds `Inés Ruiz`.
This command asks for two weeks' hearings:

    tmp/hearings examples/calendar.txt --as-of 2027-01-20 --on 2027-02-08 --through 2027-02-19

It prints:

    Hearing list as known on 2027-01-20
    For 2027-02-08 through 2027-02-19

    Date        Case  Room  Judge      Date from  Room from  Judge from
    2027-02-15  CR-7  2     Inés Ruiz  listing    listing    O-3

    Moved off this list

    Old date    Case    Old room  Old judge  Moved       By   Date        Room  Judge
    2027-02-10  CV-101  7         Ames       2027-01-20  O-5  2027-03-01  7     Ames

The first table has the calendar's rows that fit as of DATE. The second has each hearing that
doesn't, but did on an earlier day's calendar, since people may still turn up for it.

- The old setting is that of the last day on which the hearing fitted, and `Moved` is the day after.
  `By` names all of the case's orders that were entered on that `Moved` day. The last three columns
  give DATE's setting. Rows are sorted by old date, and then by case.
- A hearing that's back, or that moved within the choices, is in the first table alone.
- A setting that was replaced on the day that it was entered was on no day's calendar, and doesn't
  count. A backdated order counts from its own date.
- If you've posted a list, give its day as `--since DAY`. The second table then has just the moves
  whose `Moved` is DAY or later, and the first stays the same. DAY may be DATE itself.
- **`--since` can still miss a hearing that was on the posted list:** if the order that moved it was
  backdated to before DAY, or if the posted setting was replaced on the day that it was entered.

A room or a judge is *known* if any listing or order entered by DATE gives that name as one, even if
it's vacated or superseded. Known names that fit nothing give an empty list. For an unknown one, no
list is printed, and the command exits with 2. If both are unknown, only the room is reported.

    hearings: --judge: no judge is named Amse

A bad entry anywhere in the file still comes first, and exits with 1.

These exit with 2, and name the option: `--through` without `--on` or before it, `--since` after
DATE or with no list chosen, a bad date, a room or a judge that's empty or invisible, and any option
that's given twice, including `--as-of`.

## Looking up a case

    hearings FILE --as-of DATE --case CASE

This prints the calendar with one case alone. CASE is a whole name, and matches as [names](#names)
do, so `cv-1` finds `CV-1` and never `CV-10`. This command looks up CR-7:

    tmp/hearings examples/calendar.txt --as-of 2027-01-19 --case cr-7

It prints:

    Hearing calendar as known on 2027-01-19
    For case CR-7

    Date        Case  Room  Judge      Date from  Room from  Judge from
    2027-02-15  CR-7  2     Inés Ruiz  listing    listing    O-3

    Case  Order  Entered     Action           Status
    CR-7  O-3    2027-01-12  judge Inés Ruiz  in force

The second line spells the case as its listing does. With no orders to show, there's no table of
orders. If there's no such case, no calendar is printed, and the command exits with 2:

    hearings: --case: no case is named CV-99

**A case whose listing was entered after DATE gets the same error,** since it wasn't known yet. A
bad entry anywhere in the file exits with 1, whether or not the case is there.

These also exit with 2, and name `--case`: a name that's empty or invisible, `--case` given twice,
and `--case` with `--on`, `--room` or `--judge`.

## Exit codes

| Exit code | Meaning |
|-|-|
| 0 | The calendar or the list was printed, even if it's empty. |
| 1 | The file has bad entries. Each is reported with its line number, and no calendar or list is printed. |
| 2 | The command line is wrong, the file can't be read, or a case, room or judge isn't known. |
| 3 | The calendar or the list couldn't be written. |
| 101 | The help couldn't be written, or the program met a bug of its own. |
| 141 | The output's reader went away, as `head` does. No error is printed. |

## Names

Two spellings are the same name if, once invisible characters are left out, they differ only in
capitals, in spaces at either end, or in whether an accented letter is one character or two.
Everything else counts: `Peña` isn't `Pena`, and `CV 1` isn't `CV1`. This rule serves for cases,
rooms, judges and the orders of one case.

An order finds its case, and `vacate` its target, under any spelling of the same name. The tables
show a case as its listing spells it, an order as its own line does, and rooms and judges as the
file writes them.

### Unusual characters

These details seldom matter, unless names are pasted from elsewhere or aren't in English.

- **Letters that merely resemble each other stay different,** such as a Latin and a Cyrillic `C`, or
  `O` and `0`. So do a hyphen and a dash, and two kinds of space inside a name. A case can still be
  listed twice under names that differ in that way.
- Capitals follow Unicode's rules for no particular language. So `Straße`, `STRASSE` and `Strasse`
  are one name, and the ligature `ﬁ` is `fi`, but the Turkish `Işık` and `IŞIK` are two.
- The invisible characters are those that Unicode calls default-ignorable, and the blank Braille
  pattern, U+2800.
- No field may hold only invisible characters. An order can't be named `listing` even with spaces or
  invisible characters added.
- No line may hold an ASCII control character other than a tab. A comment can't go on after U+0085,
  U+2028 or U+2029, since some editors show what follows those as a line of its own.
- In every table, a cell that shows a character in U+0590–U+08FF, U+FB1D–U+FDFF or U+FE70–U+FEFC has
  U+200E just before and after its text, so that a right-to-left name can't swap columns. The marks
  take no width. Errors get none, and nor does the second line of a list or a lookup.

## What's proved, and what's tested

These are proved, for any file and any chosen day:

- **Lines.** A line is malformed exactly when it breaks the grammar above, and is skipped only if
  it's blank or a comment. Any other is read as it's written. Reading a file never panics.
- **Mistakes.** A file is refused exactly when a line is malformed, or breaks a rule on listings,
  names, dates or references. Exactly those lines' numbers are collected, each once and in order.
  The command then writes one error for each, prints no calendar and exits with 1.
- **Cases.** An entry changes its own case alone, and one that's refused, such as a second listing,
  changes nothing. In an accepted file, each case has just the entries that name it.
- **Names.** No two cases, and no two orders of one case, have the same name. A case or a target is
  found under any spelling of its name, and keeps the spelling of its own line. Two files that
  differ only in how their orders spell those references are refused for the same lines, or else
  print the same calendars, lists and lookups.
- **Remarks.** No accepted room or judge ends in `#`, or has one before a plain space or a tab.
- **Past days.** No accepted listing or adjournment is for a day before it was entered. Vacating may
  still restore a date that has passed.
- **Settings.** The date, room and judge follow the four rules in "How a setting is worked out", and
  each is credited to the listing or the order that gave it.
- **Later entries.** Two accepted files print the same calendar, lists and lookups, byte for byte,
  if they have the same entries up to the chosen day, in the same sequence. Later listings and
  orders may stand anywhere in either. A later entry that's bad still stops them.
- **Vacating.** Vacating an order of any kind gives the setting that the case would have if that
  order had never been entered. For an adjournment, no other order goes into or out of force, and
  the room and the judge stay.
- **Vacating a cancellation.** If that's the case's very next order, the setting and each earlier
  order's status are as they were before the cancellation. If other orders came between, an
  adjournment with no other cancellation is still put back in force. The hearing then has its date,
  unless another adjournment in force gives a later one.
- **Adjourning.** Once an adjournment is appended and accepted, the calendar for its entry date has
  the hearing on the new, later date, unless a further order changes it. Appending one never moves a
  hearing earlier, on any day's calendar. No hearing is set before the date that its listing gave.
- **Tables.** Each case that was listed by the chosen day has one row, in order of date and name,
  with its own setting and sources. Each of its orders entered by then has one row, with its action
  and status.
- **Lists.** A hearing that fits on the chosen day has one row, in the first table. One that
  doesn't, but fitted at the end of an earlier day, has one row, in the second. No other hearing is
  in either. `--since DAY` leaves out exactly the moves whose `Moved` is before DAY. Each row has
  the setting that the chosen day's calendar gives, and in the first table the same sources. A
  move's old setting, its day and its orders, and the order of the rows, are as "Printing a list"
  describes.
- **Known names.** An accepted file's list is refused exactly when no listing or order entered by
  the chosen day gives its room, or none gives its judge. So later entries make no difference.
- **Lookups.** A lookup has exactly the rows that the chosen day's calendar has for the case of that
  name, cell for cell and in the same order, and no others. It finds nothing exactly when that
  calendar has no such case. Every spelling of the same name prints the same calendar, or none.
- **The command.** It opens the file that was named. Unless reading fails or the file is refused, it
  prints all of the calendar, list or lookup that was asked for and exits with 0, or else the write
  failed and it exits with 3. But if a lookup finds nothing, or a list's room or judge isn't known,
  it writes one error, prints nothing else and exits with 2.

The proofs take Stet's libraries as given for reading the command line and the file, and for dates,
spaces and invisible characters. They say nothing of a run that exhausts memory or is killed, as by
a closed pipe. Apart from reading the file and working out a setting, they don't rule out a panic.

These are only tested:

- The right spellings count as the same name, of a case, an order, a room or a judge, and as the
  word `listing`. Every rule above that matches names relies on this.
- The second line of a list or a lookup is right, and names the right choices or case.
- Each error has the right text, and shows the line number that was collected.
- Rows are printed as aligned columns, with marks around right-to-left cells, and no name can
  disturb a terminal from a table, a second line or an error.
- Each option is taken for the right choice, as `--room` is for the room, and a wrong command line
  exits with 2.
- The command exits with 141 when its reader goes away.
- Deleting all the entries after some day leaves a valid file valid.

Two slow, separate models also check the program. One judges which lines of generated and damaged
files are bad, and the other writes out the calendars, lists and lookups of generated files.

To check all of this, run `stet prove --thorough` and then `stet test --thorough --scripts`. The
claims are beside the code in src/, and the longer proofs are in src/proofs/. The tests in
src/command_tests/ run the whole command, with a file for each subject. The slow models are
src/file_model.tests and src/report_model.tests.

## Speed and memory

The whole file is held in memory. One with a million entries takes one or two seconds and 600 to
950 MB, and one with four million takes 7 seconds. Each adjournment is checked against all of its
own case's orders, so 1,000 adjournments of a single case take 0.01 seconds, 30,000 about three, and
60,000 about fifteen. Every row is padded to the longest name in its column, so one name of 5,000
letters among 100,000 cases takes 1 GB.

A day's list from a million entries typically takes half a second, or under half as long as their
calendar. It comes near the calendar's time if almost every hearing is on it, or if one case has
most of the orders, and can then take up to about 25% longer. One contrived shape is far slower: a
chain of cancellations on different days, each link of which is vacated again after the chain's end.
With 50,000 links that takes 9 seconds if they're all vacated again on one day, and 21 to 24 if
that's done one a day, last link first.

A lookup from a million entries takes about half as long as their calendar, since the whole file is
still checked. If the case has nearly all of the orders, the two take the same time.
