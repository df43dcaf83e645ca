# Reviews

## 2027-01-06, at ec3552d

**No bug found.**

### What was tried
- 2,500 generated files against a separate model, in 11,336 runs of calendars, lists and lookups.
  They had backdated and same-day orders, chains of cancellations, respelled names, leap days and
  bad lines. Every page matched byte for byte, and so did the numbers of the bad lines.
- 44,734 pairs of Unicode spellings, against Python's case folding and normalization. All agreed.
- Odd dates and options, and names with escapes, direction marks or 400,000 accents.
- A file that's empty, doubled, cut at each byte, in UTF-16, behind a link or replaced during a run.
  Slow pipes on all three streams, a full or closed output, and the program piped into itself.
- Four million entries (7 s), a chain of a million cancellations, and a million bad lines.

### Gaps for the owner to decide
Each follows README.md or NOTES.md, but could hurt a user. Each file starts with this line, and is
read with `--as-of 2027-01-20` unless another date is given:

    2027-01-04 | CV-1 | listing | 2027-02-10 | 4 | Ames

1. **`--since` can miss a hearing that was on the posted list.** On the morning of January 10, a
   clerk posts the list `--on 2027-02-10`, which has CV-1. That afternoon brings
   `2027-01-10 | CV-1 | O-1 | adjourn | 2027-03-01`. With `--since 2027-01-10`, as README.md
   advises, CV-1 is in neither table, so people may turn up unwarned. An order that's backdated to
   before the posting does the same. Without `--since`, the move is shown.
2. **A mistyped judge or room looks like a free day.** `--judge Amse` prints "No hearings are on
   this list." and exits with 0, where a mistyped `--case` is refused. So does `--judge "Ann Ames"`
   if the file has that name with a no-break space.
3. **A remark after an entry becomes part of a name.** After
   `2027-01-05 | CV-1 | O-1 | room | 7 # leak`, the list `--room 7` doesn't have CV-1, and exits
   with 0.
4. **Too early a date looks like a mistyped case.** `--as-of 2027-01-03 --case CV-1` says "no case
   is named CV-1". This is the open question in NOTES.md.
5. **Two of the accepted figures for a list's speed are low,** though only on contrived files.
   README.md's chain of 50,000 links took 9 s if the links are all vacated again on one day. It took
   21 to 24 s if that's done one a day, last link first. With a million room orders for one case, in
   no order of date, `--room` took about 25% longer than the calendar, where README.md says 15%.

### Gaps that earlier tickets accepted
These behave as documented, and give no error:
- A room order entered as 2072 for 2027 is left out, even from its case's lookup.
- The last line needs no ending. So an entry that's appended to an unended comment is lost, and a
  file that's cut short from `vacate | O-12` to `vacate | O-1` cancels the wrong order.
- `CV-1` can be listed a second time with a no-break hyphen.
- Bringing back an old adjournment to April 1 overrides a newer one to March 1.
- Vacating an adjournment on March 6 can put the hearing back on February 10.

## 2027-01-06, at 3deae77

**No bug found.** This review looked where the one above didn't.

### What was tried
- Every valid docket of up to four orders, from three entry days, three hearing dates, two rooms and
  two judges: 162,521 in all. Their settings matched a separate model, and 69 lists matched what the
  program's own daily calendars imply. Deleting later entries changed no byte of a calendar. Another
  79,382 dockets each ended in a bad order, and exactly those lines were reported.
- Nearly every Unicode character in a table and in an error. No control character, line break or
  direction override got through. Names in nine scripts had the widths that the C library gives.
- Options with missing values, leading dashes or bytes that aren't UTF-8. Odd file names, names that
  are the grammar's own words, and the owner's 24 cases.
- Signals during a read or a write, a reset socket, a terminal that stalls or hangs up, non-blocking
  pipes, a limit on the output's size, and two writers appending during 150 runs. No failed read or
  write exited with 0.
- An input and an output of over 4 GB each. A million entries with Spanish, Vietnamese or Greek
  names took 1.2 to 3.3 s, and each list and lookup was quicker than its calendar.

### More gaps for the owner to decide
None breaks a written rule, but each could hurt a user. As above, each file starts with this line,
and is read with `--as-of 2027-01-20`:

    2027-01-04 | CV-1 | listing | 2027-02-10 | 4 | Ames

1. **A right-to-left name can put cells under the wrong headings.** Add these, with a Hebrew name
   (U+05DB U+05D4 U+05DF) for NAME, and print the list `--on 2027-02-10`:

       2027-01-05 | CV-1 | O-1 | judge | NAME
       2027-01-08 | CV-1 | 2 | adjourn | 2027-03-01

   The bytes are right. But Unicode's rules for mixed directions reverse the cells from one name to
   the other, so January 8 looks like the hearing's date. This is FriBidi's layout, with `HHH` for
   the name. It wasn't tried on a real screen.

       Old date    Case  Old room  Old judge  Moved       By  Date        Room  Judge
       2027-02-10  CV-1  4         HHH     4  2027-03-01   2  2027-01-08        HHH

2. **January's slip of the year still gets through in an entry date.** With both years wrong,
   `2026-01-06 | CV-2 | listing | 2026-02-10 | 4 | Ames` is accepted, and CV-2 is missing from
   `--on 2027-02-10`. And here O-2 was meant for 2027, but that list gives room 7, with no warning:

       2025-11-03 | CV-2 | listing | 2027-02-10 | 4 | Ames
       2026-06-01 | CV-2 | O-1 | room | 7
       2026-01-06 | CV-2 | O-2 | room | 8

3. **A listing for too late a day can't be mended by appending,** though the file only grows. If
   CV-2 is listed for 2027-12-10 in place of 2027-02-10, then an adjournment to the right day,
   `vacate | listing` and a second listing are all refused. Editing the line is the only way, and
   that changes earlier days' calendars.
4. **A cancellation that's entered twice has to be vacated twice.** O-1 adjourns to March 1, O-2 and
   O-3 both vacate it, and O-4 vacates O-3. The hearing stays on February 10. The table of orders
   does say "vacated by O-2".
5. **Some spellings of the right name miss it.** `--judge IŞIK` for `Işık`, or `--judge Inés` given
   in Latin-1, prints an empty list and exits with 0. `Işık` and `IŞIK` can also both be listed.
6. **The blank Braille character, U+2800, counts as visible.** With it, a room can look empty, and
   an order's name can look like `listing`.
