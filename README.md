# shiftcal

Expands crews' rotation patterns into wall charts and personal calendars. At each change of pattern
it chooses where each crew enters the new cycle, and gives a bridging day off to any crew or worker
who would otherwise break the agreed limits on work and rest. It also takes in leave, sickness
and overtime, and checks that a stand-in is rested.

    stet release -o out/shiftcal
    out/shiftcal examples/oakfield.plan         # prints the entries and bridging days that it chose
    out/shiftcal examples/oakfield.plan rota    # also writes these files in rota/
    out/shiftcal examples/oakfield.plan --who E --on 2027-03-09    # prints who is free to cover

| File | What it has |
|-|-|
| `charts/2027-03.html` | A wall chart for each month, with a row for each crew and each worker |
| `calendars/ann-berg.html` | A worker's calendar, to print |
| `calendars/ann-berg.ics` | The same for a phone. Subscribe to it, or clear the old events before importing it again |
| `hours.csv` | Each worker's shifts, bridging days, real minutes, leave days, sick days, cover shifts and overtime minutes for each month |
| `uncovered.csv` | Each shift that nobody works or that's short-handed, with who is missing and why |

A run replaces the files of the last run in that folder, and touches no others. It exits with 0 even
if shifts are uncovered, with 1 for a mistake in the plan, with 2 for a wrong command line or an
unreadable plan, and with 3 if it couldn't write.

The hours, the calendars and the list of uncovered shifts show sick days. A file that a run replaces
keeps its permissions and its group, and is never more open meanwhile, so `chmod 600` lasts. (If you
may not use that group, its permissions are narrowed instead.) But a file that's new, such as a new
worker's calendar, gets the usual permissions, and so does one that's missing after an interrupted
run. Closing the folder, as by `chmod 700 rota`, protects every file.

## The plan

A plan is a text file. Its lines may be in any order, except that rows follow their pattern.
It's read as if it had none of the invisible characters that Unicode calls default ignorable, such as
direction marks and zero-width spaces. So they're also gone from names and titles as shown.

    # A line that starts with # is a comment.
    title Oakfield Furniture
    zone Europe/Berlin
    period 2027-03-01 to 2027-04-30

    limit rest 11h
    limit shifts 6

    shift E 06:00-14:00 Early
    shift L 14:00-22:00 Late
    night N 22:00-06:00 Night

    pattern two-shift
    row E E E E E - -
    row L L L L L - -

    pattern three-shift
    row E E E E E - -
    row N N N N N - -
    row L L L L L - -

    crew A: Ann Berg, Ali Demir
    crew B: Bo Lind, Bea Kranz
    crew C: Cy Okafor

    changeover 2027-03-01 two-shift A B
    changeover 2027-03-17 three-shift A B C
    transfer 2027-03-24 Bea Kranz to A
    shutdown 2027-03-26 06:00 to 2027-03-29 Easter
    breakdown 2027-04-07 05:30 to 2027-04-07 05:45 Power cut
    leave 2027-03-08 to 2027-03-12 Ann Berg
    sick 2027-03-09 Ali Demir
    cover 2027-03-09 L Cy Okafor
    overtime 2027-03-10 1h30m Bo Lind

- **period** gives the dates to write out. A shift belongs to the date on which it starts.
- **night** declares a shift to which the limits on nights apply.
- **pattern** has a row for each crew, with `-` for a day off. A crew works along its row, then the
  next, and from the last goes back to the first. Rows of whole weeks start on Monday, and rows of
  any other length aren't tied to the week. A pattern that breaks the limits by itself is refused.
- **crew** says who is in a crew from the very start of the plan. A long list may be spread over several
  lines, and a crew may have no workers until some are transferred. **Don't add a new hire to a working
  crew's line, or delete a leaver:** see [Starters and leavers](#starters-and-leavers).
  A comment can't follow on the same line, and a name may have `#` only before a digit, as in `Temp #1`.
- **changeover** names the crews that work a pattern from that date. Other crews are stood down, and
  a row with no crew is uncovered. The first changeover says where things stand: its crews take the
  rows in the order written. At later ones the program chooses the entries that lose the fewest
  workers' shifts to bridging in the next 28 days, and among those, the ones that keep crews longest
  on the shifts that they expected in those days. If entries still tie, the days as expected are
  counted again over 364 days, and only then does the earliest day of the row win.
  The choice takes a shutdown or a breakdown into account only if it starts at or before 00:00 on
  the changeover's date, and then in full, to its end. One that starts later, even on that date,
  plays no part, and nor do the transfers and changeovers of later dates. That can cost a bridging
  day that foresight would have saved.
- **shutdown** is for work that's called off beforehand, so that nobody comes in. It cancels every
  shift that overlaps it, including the whole of a night that runs into it. The times, the `to` part
  and the reason are optional, and a date with no time is closed all day.
  - A reason with a digit, in any script, is a mistake unless the whole reason is in straight double
    quotes, as in `shutdown 2027-03-04 "5-year inspection"`. The wall chart shows it without them.
    A reason that starts with `AM`, `PM`, `until`, `till` or `through` needs quotes too.
  - Only the dates and times before the reason set the span. Words such as `all week` set none, and
    nor does anything in quotes. The wall chart's notes show the span that was read.
- **breakdown** is for when people had come in and are sent home. Use it and not a shutdown for a
  power cut, or the hours that they had worked are lost and count as rest. It's written like a shutdown.
  - A shift that's under way is cut short at the first breakdown's start, and nobody comes back to it.
    It counts as a shift, and as a night if it is one, however short. The hours, the rest after it, the
    calendars and the list of uncovered shifts go by its real end, and the wall chart has it as `N*`.
  - A shift that would start at the breakdown's start or during it is canceled, as if by a shutdown.
  - A shutdown cancels a cut shift only if it overlaps the part that's left.
- **leave** and **sick** replace each shift that starts on those dates and that the worker would
  otherwise work. Days off, bridging days and canceled shifts stay what they are, and the time counts
  as rest. The `to` part is optional, and both ends count. Spans may overlap, and sickness beats leave.
  The wall chart shows both as `△`. The calendars, the hours and the uncovered list tell them apart.
- **cover** gives a worker that shift on that date, in place of whatever they had, even if it's then
  canceled or cut. So two lines make a swap. A worker can have one for each date. It counts in the
  limits and the totals, so it can cost a later bridging day. The wall chart has it as `+E`, and the
  summary says whether it was accepted, canceled or refused. It's refused, and changes nothing, for
  the first of these that applies:
  1. `no such shift`: no row of the pattern has it that date.
  2. `absent`: the date is in their leave or sickness.
  3. `already on it`: their crew works that shift.
  4. It would break a limit, given their shifts on earlier dates. Rest doesn't count here if it comes
     from a shutdown or a breakdown that started only after their own shift on that date was over.
- **overtime** keeps a worker on for that long, in real time, after the shift that they start on that
  date, whether it's their crew's or cover. It's from `1m` to `8h`, and a worker can have one for each
  date. It counts in their hours, toward the shift's date, but is no extra shift and fills no open
  place. The wall chart has it as `E»`, the calendars show the later end and say "with overtime", and
  the summary says when it ends or why it's refused.
  - Rest counts from its end. The overtime is worked, and a later shift with too little rest becomes a
    bridging day, or is refused if it's cover. If they came in for that shift anyway, no line can
    record it, so those hours must be added by hand.
  - A shutdown or a breakdown that starts during it ends it there, and leaves the shift whole.
  - It's refused as `no shift` if they work none that date, and as `stopped` if the shift is cut short
    or a shutdown or a breakdown starts just as it ends.

The rest that a shutdown or a breakdown gives counts toward later shifts and changeovers, so it can
save a later bridging day. Neither changes a shift, a bridging day or an uncovered shift that would
anyway be over by the time that it starts.

A shift has an open place for each of its crew who's missing, or one if it has no crew or no workers.
Each stand-in fills one, in the order of the uncovered list, and a shift leaves that list when all
are filled. Spare cover is still worked. Crews' entries and crews' own records are worked out as if
there were no leave, sickness, cover or overtime.

| Limit | Meaning |
|-|-|
| `limit rest 11h` | The least rest between any two shifts. Required. Minutes are written as in `10h30m` |
| `limit shifts 6` | The most shifts between days off. Required |
| `limit nights 4` | The most night shifts between days off |
| `limit rest-after-nights 48h` | The least rest between a night shift and one that isn't |
| `limit day-off 35h` | A day off is a date on which no shift starts. With this limit, it also has to lie between shifts that are this far apart |

## Starters and leavers

**Adding a name to a working crew, or deleting one, can rewrite other people's past shifts,** with no
warning. A plan can't tell when a name was added, so the worker counts at every earlier changeover, and
the crews may get other rows there. In examples/oakfield.plan, adding `crew B: Di Lund` turns Bo Lind's
four nights in March into two.

The safe way is a transfer from or to a crew that no changeover names, with leave for the dates when
they aren't employed, so that `--who` doesn't offer them. It leaves everyone's earlier shifts alone.

    # Di starts on 26 April. Her leave runs from the first changeover until the day before.
    crew Outside: Di Lund
    leave 2027-03-01 to 2027-04-25 Di Lund
    transfer 2027-04-26 Di Lund to B

    # Ali's last day is 27 April. He stays on crew A's line.
    transfer 2027-04-28 Ali Demir to Outside
    leave 2027-04-28 to 2099-12-31 Ali Demir

With no starter, declare the crew as `crew Outside:`. Keep a leaver's earlier lines, and delete only
those that are dated after their last day. This leave replaces no shift, so it adds no leave days to
the hours. Like any transfer, these can change the entries of a changeover on that date or later.

## Whom to ring

`--who CODE --on DATE` prints who is free to cover that shift, with their crew of that date, or
`Nobody is free.` They're free if they have no shift and no cover line that date, would work this one
with a cover line, and would lose no shift by it in the next 28 days, even past the period's end. The
date has to be in the period, and no folder can be given.

## Known limitations

- Shifts' times and the limits have no date, so editing them changes the past. For a shift, you can
  avoid that with a new code and a new pattern.
- Sickness that's entered late can undo a bridging day, or get a refused cover line accepted if that
  line was left in.
- Overtime on the eve of leave or sickness can make that day a bridging day.
- Overtime never makes a shift a night, however late it runs.
- A cover or overtime line that's dated outside the period isn't mentioned, even if its year is a slip.
- Only commas separate workers, and every comma does. So `John Smith, Jr.` is two workers.
- `--who` also says `Nobody is free.` of a shift that isn't run on that date.
- A time that the clocks show twice means the first, so a shutdown or a breakdown can't start in the
  second of two hours that they repeat.

## What's proved, and what's only tested

The proofs are about the roster, which says who works when. Reading the plan and writing the files
are only tested, and so is turning a shift's line into its real start, its usual end and whether it's
a night. The proofs hold whichever entries are chosen, but don't rule out a crash.

They cover every crew and worker from the first changeover to the end of the period, and know of no
work before that. A canceled shift counts as rest, and cover counts as any other shift. A shift ends
where it was cut short, or after any overtime.

Proved:
- Everyone gets the plan's rest between any two shifts, and its rest after nights between a night
  and any later shift that isn't one.
- Nobody has more shifts or nights between days off than the plan allows, or works on more dates in
  a row than the limit on shifts.
- A crew follows the pattern from where it entered. It works each shift that's due or has a bridging
  day in its place, unless that shift is canceled or the crew has no workers. It works no other.
- Cover that isn't refused gives the worker the shift that its line names, in place of their own.
  It's never on a date when they're away or their crew works that shift.
- Apart from cover, a worker has the same dates as the crew that they're in at the time, except that
  a bridging day, a leave day or a sick day may replace a shift.
- Nobody has a shift that starts on a date of their leave or sickness. A leave day or a sick day
  falls only on those dates, and only in place of a shift that the limits allowed. Sickness beats leave.
- A shift that's worked has all the overtime that the worker's line for that date asks for, or as much
  as comes before a shutdown or a breakdown. Nobody has any other, and a crew's own record has none.
- A bridging day is given only if the shift would break a limit for the crew or for the worker, or
  if it lay inside an earlier shift that the limits allowed and that was canceled only afterward.
  For example, a shutdown at 05:00 cancels the night, but doesn't give back a shift from 01:00 to 04:00.
- A shift is cut short at the first breakdown that starts partway through it, and nowhere else.
- A shift is canceled only if it starts during a breakdown, or a shutdown overlaps what's left of it.
  Nobody has a shift or overtime that overlaps either.
- Each shift that's due in the period is canceled, is worked by a whole crew, has enough stand-ins,
  or is on the list of uncovered shifts. The list then names its crew and those of them who miss it,
  though it may leave out one who stands in on that shift. Where two rows have the same shift, it's
  only tested that each is listed for itself and that one stand-in doesn't count for both.
- A worker's total of minutes for a span of dates is the sum of their shifts on those dates.

Checked on every run, which would stop before it wrote anything:
- Changeovers and each worker's transfers are in order of date.
- Each crew that a changeover names gets exactly one row, and no other crew gets one.
- No crew's or worker's date is filled in twice, or out of order.

Only tested:
- Reading the plan, and refusing a pattern that breaks the limits by itself.
- Turning clock times into real minutes. Shifts near a clock change are compared with a
  minute-by-minute count in nine zones.
- The choice of entries. On random plans it's compared with every other seating, for the shifts lost
  in 28 days, the days kept as expected in 28 and then in 364, and the day of the row, given the
  shutdowns and breakdowns that have started. Also that rows of whole weeks start on Monday, and that
  the first changeover is taken as written.
- That cover is refused exactly when the four reasons say, which reason is given, and who is free for
  `--who`. On random plans these are compared with plain models.
- That leave, sickness, cover and overtime change no crew's entries or record, no earlier date and
  nobody else's dates, and that the wall chart doesn't tell leave from sickness.
- That the summary, the hours, both calendars and the charts show the same overtime, and which reason
  the summary gives for refusing it.
- That the list of uncovered shifts has nothing extra, and has the right head counts and reasons.
  Also which limit a bridging day names, and that a cover line that's refused changes no file.
- That later changeovers and transfers leave earlier days alone, and that a shutdown or a breakdown
  leaves alone whatever would anyway be over by its start, and so puts no cover in the place of a past
  bridging day. Also that adding a breakdown takes from nobody a shift that they had begun.
- That the safe way for a starter or a leaver changes nobody's earlier days.
- That a bridging day always stays when its shift lay inside a night that was canceled afterward,
  unless the worker's crew would have been bridged for that night. Also the time from which a night of
  cover counts as canceled.
- Writing the files. On random plans, the charts, both calendars, every total of hours, the list of
  uncovered shifts and the summary's bridging days are read back and compared with the roster or
  with each other. test/audit.py checks a large plan's files against Python's time zones.
- That a power cut, a failing disk or two runs at once never leave files from two plans in one
  folder. A run that's cut short may leave some missing, until the next. One that finds a file, a
  folder or a link in its way changes nothing.
- That a replaced file keeps any mode and its group, and is no more open at any step of a run.

The random plans have seven zones, six sets of limits, patterns of one to five rows of up to three
weeks, up to five crews with leave, sickness, cover and overtime, and up to eight weeks of history
before a period of four. Ties between entries are also tried on patterns of up to 48 weeks.
