# hearings

Reads a court calendar with appended orders, and prints it as it was known on any date, showing
which orders produced each hearing's date, room and judge.

    stet build -o tmp/hearings
    tmp/hearings examples/calendar.txt --as-of 2027-01-19

examples/calendar.txt holds:

    # ENTERED  | CASE   | listing | DATE       | ROOM | JUDGE
    2027-01-04 | CV-101 | listing | 2027-02-10 | 4    | Ames
    2027-01-04 | CR-7   | listing | 2027-02-15 | 2    | Bell

    # ENTERED  | CASE   | ORDER | ACTION  | VALUE
    2027-01-08 | CV-101 | O-1   | adjourn | 2027-03-01
    2027-01-11 | CV-101 | O-2   | room    | 7
    2027-01-12 | CR-7   | O-3   | judge   | Inés Ruiz
    2027-01-14 | CV-101 | O-4   | vacate  | O-1
    2027-01-20 | CV-101 | O-5   | vacate  | O-4

On January 19 the adjournment is vacated and the change of room survives. O-5 brings the
adjournment back a day later.

    Hearing calendar as known on 2027-01-19

    Date        Case    Room  Judge      Date from  Room from  Judge from
    2027-02-10  CV-101  7     Ames       listing    O-2        listing
    2027-02-15  CR-7    2     Inés Ruiz  listing    listing    O-3

    Case    Order  Entered     Action                 Status
    CV-101  O-1    2027-01-08  adjourn to 2027-03-01  vacated by O-4
    CV-101  O-2    2027-01-11  room 7                 in force
    CV-101  O-4    2027-01-14  vacate O-1             in force
    CR-7    O-3    2027-01-12  judge Inés Ruiz        in force

An order is *superseded* if it still stands, but its part of the setting comes from another.
Give `-` as the file to read standard input.

| Exit code | Meaning |
|-|-|
| 0 | The calendar was printed. |
| 1 | The file has bad entries. Each is reported with its line number, and no calendar is printed. |
| 2 | The command line is wrong, or the file can't be read. |
| 3 | The output couldn't be written. |
| 141 | The output's reader went away, as `head` does. No error is printed. |

## The file

The file is UTF-8 text, with one entry on each line:

    ENTERED | CASE | listing | DATE | ROOM | JUDGE
    ENTERED | CASE | ORDER | adjourn | DATE
    ENTERED | CASE | ORDER | room | ROOM
    ENTERED | CASE | ORDER | judge | JUDGE
    ENTERED | CASE | ORDER | vacate | EARLIER-ORDER

- ENTERED is the day that the entry was made. Dates are written YYYY-MM-DD.
- The other words in capitals are names: any text without a `|`, compared exactly. Spaces around a
  field are ignored, and no field may be empty.
- Blank lines and lines that begin with `#` are skipped. A `#` anywhere else is ordinary text.
- A case is listed once. Its listing may be anywhere above its orders, and not dated after them.
- An order's name must be new to its case, and can't be `listing`.
- An adjournment must be to a later date than the hearing had on the day that it was entered, going
  by the lines above it.
- `vacate` names an order of the same case that's above it and isn't dated after it. That order may
  be of any kind, including another `vacate`.

## How a setting is worked out

- Only what was entered on or before the chosen date counts.
- An order is in force unless an order that's itself in force vacates it.
- The room and the judge each come from the most recently entered order in force for that part, or
  else from the listing. Of two orders entered on the same day, the lower in the file wins.
- The date is the latest that an adjournment in force gives, or else the listing's.

## What's proved, and what's tested

Proved, for any case's listing and orders:

- The date, room and judge follow the four rules above, and each is credited to the listing or the
  order that gave it. No hearing is set earlier than its listing, or than an adjournment in force.
- Appending or rewriting orders that are dated after the chosen day doesn't change the setting.
- Vacating an adjournment takes that order alone out of force, and leaves the room and the judge.
- Vacating an adjournment's only cancellation puts the adjournment back in force.
- Once its line is parsed and its case is found, an order is accepted exactly when it meets the
  file's rules on new names, dates and references, and it's recorded as written.

Only tested: parsing lines, finding each order's case, reporting mistakes by line number, leaving
out cases that were listed later, and the printed tables. The tables are compared with a slow,
separate model on generated files.

The whole file is held in memory. One with a million entries takes about a second and 550 MB. Each
adjournment is checked against all of its own case's orders, so 30,000 adjournments of a single case
take about four seconds.
