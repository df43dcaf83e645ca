# Reviews

## 2027-01-06, at ec3552d

**No bug found.**

### What was tried
- 2,500 generated files against a separate model, in 11,336 runs of calendars, lists and lookups.
  They had backdated and same-day orders, chains of cancellations, respelled names, leap days and
  bad lines. Every page matched byte for byte, and so did the numbers of the bad lines.
- 44,734 pairs of Unicode spellings, against Python's case folding and normalization. All agreed.
- Odd dates and options, and names with escapes, direction marks or 400,000 accents.
- A file that's empty, doubled, cut at each byte, in UTF-16, behind a link or replaced during a run.
  Slow pipes on all three streams, a full or closed output, and the program piped into itself.
- Four million entries (7 s), a chain of a million cancellations, and a million bad lines.

### Gaps for the owner to decide
Each follows README.md or NOTES.md, but could hurt a user. Each file starts with this line, and is
read with `--as-of 2027-01-20` unless another date is given:

    2027-01-04 | CV-1 | listing | 2027-02-10 | 4 | Ames

1. **`--since` can miss a hearing that was on the posted list.** On the morning of January 10, a
   clerk posts the list `--on 2027-02-10`, which has CV-1. That afternoon brings
   `2027-01-10 | CV-1 | O-1 | adjourn | 2027-03-01`. With `--since 2027-01-10`, as README.md
   advises, CV-1 is in neither table, so people may turn up unwarned. An order that's backdated to
   before the posting does the same. Without `--since`, the move is shown.
2. **A mistyped judge or room looks like a free day.** `--judge Amse` prints "No hearings are on
   this list." and exits with 0, where a mistyped `--case` is refused. So does `--judge "Ann Ames"`
   if the file has that name with a no-break space.
3. **A remark after an entry becomes part of a name.** After
   `2027-01-05 | CV-1 | O-1 | room | 7 # leak`, the list `--room 7` doesn't have CV-1, and exits
   with 0.
4. **Too early a date looks like a mistyped case.** `--as-of 2027-01-03 --case CV-1` says "no case
   is named CV-1". This is the open question in NOTES.md.
5. **Two of the accepted figures for a list's speed are low,** though only on contrived files.
   README.md's chain of 50,000 links took 9 s if the links are all vacated again on one day. It took
   21 to 24 s if that's done one a day, last link first. With a million room orders for one case, in
   no order of date, `--room` took about 25% longer than the calendar, where README.md says 15%.

### Gaps that earlier tickets accepted
These behave as documented, and give no error:
- A room order entered as 2072 for 2027 is left out, even from its case's lookup.
- The last line needs no ending. So an entry that's appended to an unended comment is lost, and a
  file that's cut short from `vacate | O-12` to `vacate | O-1` cancels the wrong order.
- `CV-1` can be listed a second time with a no-break hyphen.
- Bringing back an old adjournment to April 1 overrides a newer one to March 1.
- Vacating an adjournment on March 6 can put the hearing back on February 10.
