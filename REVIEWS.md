# Reviews

## 2027-01-09, at b341b4e, after the ticket on overtime

I found two small bugs. In the plans that I tried, nobody's rest or minutes were wrong, apart from
the doubled worker in bug 2.

### What I tried
- A model of my own in Python, on 6,804 random plans around clock changes in five zones, dense with
  overtime, cover, leave, sickness, transfers and stoppages. It took the entries from the summary, and
  agreed on each cover and overtime line, the hours, both calendars, the workers' rows of the charts,
  and who is missing from which shift. It didn't model rule 12 or `--who`.
- By hand: 26 ways to write a length, rest that's just enough and a minute short, overtime that meets
  leave, cover, a transfer or a stoppage, and names with markup, formulas, slashes and other scripts.
- A plan that's piped in, doubled or cut at every byte. A folder that's reached by a link, holds the
  plan, lies inside another run's or has a damaged `.shiftcal-files`. Two runs at once, 30 times.
- 500 workers over ten years in 376,000 lines, 200 crews, rows of 365 days, and the years 1973 and
  9998. No run took more than 11 s.

### Bug 1: uncovered.csv blames cover that was refused

    zone Europe/Berlin
    period 2027-03-01 to 2027-03-14
    limit rest 11h
    limit shifts 6
    limit rest-after-nights 48h
    shift E 06:00-14:00 Early
    night N 22:00-06:00 Night
    pattern usual
    row N N N N N - -
    row E E E E E - -
    row - - - - - N -
    row - - - - - - -
    crew A: Ann, Ali
    changeover 2027-03-01 usual A
    overtime 2027-03-05 6h Ann
    cover 2027-03-06 N Ann

Right: Ann misses the early on 8 March for the reason `bridging day after overtime`. She stays on
until noon on the 6th, so her cover that night is refused, and README.md says that refused cover
"changes nothing". Without the cover line, the program does give that reason.

The program: the reason is `bridging day after cover`, though the summary refuses her only cover and
hours.csv has 0 cover shifts. NOTES.md's line on blame, read literally, gives this answer too.

### Bug 2: an invisible character lets one worker be in two crews

Add this line to the plan at the end of this review, with a zero-width space in place of `<U+200B>`,
as pasted text may have:

    crew C: Ann<U+200B> Berg

Right: a mistake, as it is without that character. NOTES.md says that names must differ by more than
what stands between their words.

The program: it exits with 0 and no warning. The chart has two rows that both read "Ann Berg", one on
the earlies and one on the nights of the same dates, and there are two calendars whose file names look
the same. `sick 2027-03-02 Ann Berg` takes her off the early and leaves her on that night. A
left-to-right mark (U+200E) after the name gets past the check too.

### For the owner to decide
These follow the tickets or NOTES.md, or aren't ruled out, but could hurt someone. Each adds its lines
to the plan below.

1. **A stoppage's length or end can be taken as its reason, and the summary doesn't say so.**
   `breakdown 2027-03-02 15:00 45m power cut` lasts until midnight, and cancels Cy's night. That's
   an easy slip now that overtime is written with `45m`. `breakdown 2027-03-02 1400 Power cut` starts
   at 00:00, and takes the worked early out of the hours. `shutdown 2027-03-02 Stocktaking until 5 March`
   closes one day. Only the chart's notes show the span that was read.
2. **Overtime that's entered late takes away a shift that was worked.** This is the open question in
   NOTES.md. With `overtime 2027-03-02 5h1m Ali`, his early on the 3rd becomes a bridging day, and his
   month falls from 80:00 to 77:01. If he did come in, no line can put those hours back.
3. **Overtime on the eve of leave or sickness turns that day into a bridging day.** With
   `overtime 2027-03-02 6h Ali` and `leave 2027-03-03 to 2027-03-05 Ali`, he has two leave days and a
   bridging day. With `overtime 2027-03-02 8h Bo` and `sick 2027-03-03 Bo`, Bo has no sick day, though
   he works until 06:00 on that date.
4. **Overtime through the night isn't a night.** With `overtime 2027-03-05 8h Bo`, he works from 14:00
   to 06:00, and the limits on nights don't count it.
5. **A run undoes the permissions on its files.** After `chmod 600 hours.csv`, the next run makes it
   readable by all again, with everyone's sick days. The same goes for a calendar.
6. **`--who` offers people who have left.** With `crew Left:` and `transfer 2027-03-02 Ali to Left`,
   as NOTES.md advises for a leaver, `--who E --on 2027-03-09` prints `Ali, crew Left`.
7. **A line with the wrong year is dropped without a word,** as is `overtime 2026-03-02 2h Ali`.

The plan for bug 2 and for these:

    zone Europe/Berlin
    period 2027-03-01 to 2027-03-14
    limit rest 11h
    limit shifts 6
    shift E 06:00-14:00 Early
    shift L 14:00-22:00 Late
    night N 22:00-06:00 Night
    pattern usual
    row E E E E E - -
    row L L L L L - -
    row N N N N N - -
    crew A: Ann Berg, Ali
    crew B: Bo, Bea
    crew C: Cy
    changeover 2027-03-01 usual A B C

## 2027-01-09, at 8395d8a, a second look

The code is the same as in the review above, so its two bugs stand. I found one more, on rare input.

### What I tried
- What that review left out, on 2,414 random plans, mostly around clock changes. The entries were
  always the best of every seating, by a Python model of my own. `--who` always agreed with adding the
  cover line and running the plan. Adding any of four stoppages to a plan changed nothing that was
  already over (rules 8 and 12). Nor did shuffling the lines or moving the period change a shift.
- A year of nights in every time zone, in 1974, 2027 and 2041, against Python. They differed only in
  parts of Canada, Cuba, Mexico, Moldova, Morocco and Western Sahara. Python's rules were older (2025b,
  against 2026f), which may be why, but I couldn't check.
- Edits to a plan after its shifts were worked, 18 ways to miswrite a stoppage, odd lists of workers,
  plans in UTF-16 and Latin-1, a write that fails, and 40 runs with a kill set for a random moment.
- The summary and `--who` for up to 1,000 workers and 522 changeovers in ten years: 10 s at most.
- I had no browser, so neither review has seen how the pages look or print.

### Bug 3: an invisible character before a breakdown's time erases worked shifts

Add this line to the plan at the end of the review above, with a left-to-right mark in place of
`<U+200E>`, as a time that's pasted from a log may have:

    breakdown 2027-03-02 <U+200E>15:00 Power cut

Right: either a breakdown from 15:00, or a mistake. README.md says that a reason is refused if a word
in it looks like a time, and rule 5 keeps every minute that's worked before a breakdown. Without the
mark, Ali has 80:00 hours, Bo 73:00 and Cy 72:00.

The program: it exits with 0, and the summary says nothing of it. The breakdown starts at 00:00, with
the reason "15:00 Power cut". Ali loses the early that he worked (72:00), Bo the first hour of his late
(72:00), and Cy six hours of the night before (66:00). A zero-width space (U+200B) does the same, and
the mark before an end time makes the breakdown last until midnight.

A date with en dashes gets past that check too. `shutdown 2027-03-02 2027–03–05` closes one day,
though with hyphens it's refused. This is close to case 1 above, but here the word does look like a
time or a date.

### For the owner to decide
These follow the tickets or NOTES.md, or aren't ruled out. They're numbered on from the review above,
and use its plan unless they name another.

8. **Adding a new hire to a crew, or deleting a leaver, can rewrite other people's worked shifts.**
   Add `crew B: Di Lund` to examples/oakfield.plan, for someone who starts in late April. Crews B and C
   swap rows from 17 March, so Bo Lind's four nights in March become two, and Cy Okafor's two become
   four. Deleting Astrid Vogel and her transfers does the same. It's the harm of the ticket "A breakdown
   in April rewrites the shifts worked in March", and there's no warning. A transfer from or to a spare
   crew avoids it, but only NOTES.md says so, and README.md says to repeat `crew` to add workers.
9. **A shift's times have no date from which they hold.** If Oakfield's nights are to end at 05:30 from
   May, editing the `night` line also takes two hours from Bo Lind's March. The way around it is a new
   shift code and a new pattern. Limits have no date either, and no such way around.
10. **Sickness that's entered late can add a shift that nobody worked.** With `transfer 2027-03-03 Cy to A`,
    Cy is told that the 3rd is a bridging day. Add `sick 2027-03-02 Cy` afterward, and his calendar and
    hours have an early on the 3rd. Likewise `cover 2027-03-03 E Bo` is refused, but if the line is left
    in, a later `sick 2027-03-02 Bo` gets it accepted and takes him off the late that he worked.
11. **Punctuation in a crew's list can invent a worker or merge two.** `crew C: John Smith, Jr.` adds a
    worker called "Jr.". With Cy and John Smith both sick on 2 March, that night is listed as short-handed
    with one working, though nobody is there. `Lund, Di` is two workers too, and `Di Lund; Ed Roy` is one,
    as are two names with only a tab between them.
12. **`--who` says "Nobody is free." when there's no such shift to cover.** `--who E --on 2027-03-06`
    says it of a Saturday when everyone is off. It says the same of a shift that's canceled.
13. **A breakdown can't start in the hour that the clocks repeat.** In Berlin, `breakdown 2027-10-31 02:30`
    means the first 02:30. If it was the second, the night crew lose an hour that they worked, and the
    nearest time that can be written is 03:00.
