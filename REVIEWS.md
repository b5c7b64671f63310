# Reviews

## 2027-01-09, at b341b4e, after the ticket on overtime

I found two small bugs. In the plans that I tried, nobody's rest or minutes were wrong, apart from
the doubled worker in bug 2.

### What I tried
- A model of my own in Python, on 6,804 random plans around clock changes in five zones, dense with
  overtime, cover, leave, sickness, transfers and stoppages. It took the entries from the summary, and
  agreed on each cover and overtime line, the hours, both calendars, the workers' rows of the charts,
  and who is missing from which shift. It didn't model rule 12 or `--who`.
- By hand: 26 ways to write a length, rest that's just enough and a minute short, overtime that meets
  leave, cover, a transfer or a stoppage, and names with markup, formulas, slashes and other scripts.
- A plan that's piped in, doubled or cut at every byte. A folder that's reached by a link, holds the
  plan, lies inside another run's or has a damaged `.shiftcal-files`. Two runs at once, 30 times.
- 500 workers over ten years in 376,000 lines, 200 crews, rows of 365 days, and the years 1973 and
  9998. No run took more than 11 s.

### Bug 1: uncovered.csv blames cover that was refused

    zone Europe/Berlin
    period 2027-03-01 to 2027-03-14
    limit rest 11h
    limit shifts 6
    limit rest-after-nights 48h
    shift E 06:00-14:00 Early
    night N 22:00-06:00 Night
    pattern usual
    row N N N N N - -
    row E E E E E - -
    row - - - - - N -
    row - - - - - - -
    crew A: Ann, Ali
    changeover 2027-03-01 usual A
    overtime 2027-03-05 6h Ann
    cover 2027-03-06 N Ann

Right: Ann misses the early on 8 March for the reason `bridging day after overtime`. She stays on
until noon on the 6th, so her cover that night is refused, and README.md says that refused cover
"changes nothing". Without the cover line, the program does give that reason.

The program: the reason is `bridging day after cover`, though the summary refuses her only cover and
hours.csv has 0 cover shifts. NOTES.md's line on blame, read literally, gives this answer too.

### Bug 2: an invisible character lets one worker be in two crews

Add this line to the plan at the end of this review, with a zero-width space in place of `<U+200B>`,
as pasted text may have:

    crew C: Ann<U+200B> Berg

Right: a mistake, as it is without that character. NOTES.md says that names must differ by more than
what stands between their words.

The program: it exits with 0 and no warning. The chart has two rows that both read "Ann Berg", one on
the earlies and one on the nights of the same dates, and there are two calendars whose file names look
the same. `sick 2027-03-02 Ann Berg` takes her off the early and leaves her on that night. A
left-to-right mark (U+200E) after the name gets past the check too.

### For the owner to decide
These follow the tickets or NOTES.md, or aren't ruled out, but could hurt someone. Each adds its lines
to the plan below.

1. **A stoppage's length or end can be taken as its reason, and the summary doesn't say so.**
   `breakdown 2027-03-02 15:00 45m power cut` lasts until midnight, and cancels Cy's night. That's
   an easy slip now that overtime is written with `45m`. `breakdown 2027-03-02 1400 Power cut` starts
   at 00:00, and takes the worked early out of the hours. `shutdown 2027-03-02 Stocktaking until 5 March`
   closes one day. Only the chart's notes show the span that was read.
2. **Overtime that's entered late takes away a shift that was worked.** This is the open question in
   NOTES.md. With `overtime 2027-03-02 5h1m Ali`, his early on the 3rd becomes a bridging day, and his
   month falls from 80:00 to 77:01. If he did come in, no line can put those hours back.
3. **Overtime on the eve of leave or sickness turns that day into a bridging day.** With
   `overtime 2027-03-02 6h Ali` and `leave 2027-03-03 to 2027-03-05 Ali`, he has two leave days and a
   bridging day. With `overtime 2027-03-02 8h Bo` and `sick 2027-03-03 Bo`, Bo has no sick day, though
   he works until 06:00 on that date.
4. **Overtime through the night isn't a night.** With `overtime 2027-03-05 8h Bo`, he works from 14:00
   to 06:00, and the limits on nights don't count it.
5. **A run undoes the permissions on its files.** After `chmod 600 hours.csv`, the next run makes it
   readable by all again, with everyone's sick days. The same goes for a calendar.
6. **`--who` offers people who have left.** With `crew Left:` and `transfer 2027-03-02 Ali to Left`,
   as NOTES.md advises for a leaver, `--who E --on 2027-03-09` prints `Ali, crew Left`.
7. **A line with the wrong year is dropped without a word,** as is `overtime 2026-03-02 2h Ali`.

The plan for bug 2 and for these:

    zone Europe/Berlin
    period 2027-03-01 to 2027-03-14
    limit rest 11h
    limit shifts 6
    shift E 06:00-14:00 Early
    shift L 14:00-22:00 Late
    night N 22:00-06:00 Night
    pattern usual
    row E E E E E - -
    row L L L L L - -
    row N N N N N - -
    crew A: Ann Berg, Ali
    crew B: Bo, Bea
    crew C: Cy
    changeover 2027-03-01 usual A B C
