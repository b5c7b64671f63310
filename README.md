# shiftcal

shiftcal is a command for supervisors whose crews work rotating shifts. You describe your patterns,
your crews and the agreed limits on work and rest in a text file, called a plan. It writes wall charts,
personal calendars, monthly totals of hours and a list of the shifts that are left uncovered.

When you change from one pattern to another, it chooses where each crew enters the new one. Anyone
who would otherwise break a limit gets a *bridging day*, which is a day off in place of that shift.

## A first plan

In this plan, a factory goes from two shifts to three on 10 March, and Ali changes crews the next day.
It's in examples/first.plan:

    title Birch Joinery
    zone Europe/Berlin
    period 2027-03-01 to 2027-03-14

    limit rest 11h
    limit shifts 6

    shift E 06:00-14:00 Early
    shift L 14:00-22:00 Late
    night N 22:00-06:00 Night

    # Each row is a week from Monday to Sunday, and - is a day off.
    pattern two-shift
    row E E E E E - -
    row L L L L L - -

    pattern three-shift
    row E E E E E - -
    row N N N N N - -
    row L L L L L - -

    crew A: Ann Berg, Ali Demir
    crew B: Bo Lind, Bea Kranz
    crew C: Cy Okafor

    changeover 2027-03-01 two-shift A B
    changeover 2027-03-10 three-shift A B C
    transfer 2027-03-11 Ali Demir to B

From the top of this project, build the program, and then give it the plan and a folder to write in:

    stet release -o out/shiftcal
    out/shiftcal examples/first.plan rota

The second command prints what it decided:

    Birch Joinery, 2027-03-01 to 2027-03-14

    2027-03-01 changeover to two-shift
      crew A enters at row 1, day 1
      crew B enters at row 2, day 1
      crew C is stood down, with 1 worker still in it
    2027-03-10 changeover to three-shift
      crew B enters at row 1, day 3
      crew C enters at row 2, day 3
      crew A enters at row 3, day 3

    Bridging days
      2027-03-11 Ali Demir, in place of Early, which would mean too little rest

    Shifts uncovered: 0. Short-handed: 1.

Crews A and B keep the shifts that they were expecting, and crew C takes the nights. Ali's late ends
at 22:00 on the 10th, which is only eight hours before his new crew's early. So he has the 11th off,
and that shift is short-handed.

The folder rota/ now has these files. If you leave out the folder, you get only the summary above.

| File | What it has |
|-|-|
| `charts/2027-03.html` | Each month has a wall chart, with a row for each crew and each worker. |
| `calendars/ann-berg.html` | Each worker has a calendar to print. |
| `calendars/ann-berg.ics` | This is the same calendar for a phone. Subscribe to it, or clear the old events before you import it again. |
| `hours.csv` | It gives each worker's shifts, nights, bridging days, real minutes, leave days, sick days, cover shifts and overtime minutes for each month. |
| `uncovered.csv` | It lists each shift that nobody works or that's short-handed, with who is missing and why. |

examples/oakfield.plan is a longer plan, which uses every kind of limit.

## From day to day

When something happens, add a line to the plan and run the command again. Each run replaces the files
of the last one in that folder, and touches no others. You could add any of these to the first plan:

    # Bo has two days of leave, and Ann is sick for one.
    leave 2027-03-11 to 2027-03-12 Bo Lind
    sick 2027-03-03 Ann Berg

    # Cy stands in on Ann's early. The summary says whether that's accepted, or why it isn't.
    cover 2027-03-03 E Cy Okafor

    # Bea stays on after her shift.
    overtime 2027-03-05 1h30m Bea Kranz

    # Nobody comes in for a shutdown. At a breakdown, people had come in and are sent home.
    shutdown 2027-03-08 Stocktaking
    breakdown 2027-03-04 19:00 to 2027-03-04 19:45 Power cut

To find a stand-in, ask who is free for that shift:

    out/shiftcal examples/first.plan --who E --on 2027-03-03

It prints each of them with their crew of that date, or else `Nobody is free.` Here it prints:

    Cy Okafor, crew C

## Starters and leavers

**Adding a name to a working crew, or deleting one, can rewrite other people's past shifts,** with no
warning. A plan can't tell when a name was added, so the worker counts at every earlier changeover, and
the crews may get other rows there. In examples/oakfield.plan, adding `crew B: Di Lund` turns Bo Lind's
four nights in March into two.

The safe way is a transfer from or to a crew that no changeover names, with leave for the dates when
they aren't employed, so that `--who` doesn't offer them. It leaves everyone's earlier shifts alone.
These lines are for examples/oakfield.plan:

    # Di starts on 26 April. Her leave runs from the first changeover until the day before.
    crew Outside: Di Lund
    leave 2027-03-01 to 2027-04-25 Di Lund
    transfer 2027-04-26 Di Lund to B

    # Ali's last day is 27 April. He stays on crew A's line.
    transfer 2027-04-28 Ali Demir to Outside
    leave 2027-04-28 to 2099-12-31 Ali Demir

With no starter, declare the crew as `crew Outside:`. Keep a leaver's earlier lines, and delete only
those that are dated after their last day. This leave replaces no shift, so it adds no leave days to
the hours. Like any transfer, these can change the entries of a changeover on that date or later.

## What's proved, and what's only tested

It's proved that everyone gets the rest that the limits call for, that nobody works too many shifts or
nights in a row, and that nobody has a shift during a shutdown or a breakdown. That means that the
compiler has checked those rules for every plan, whichever entries are chosen. It doesn't rule out a
crash.

Reading the plan, choosing the entries and writing the files are only tested. So is turning a shift's
line into its real start, its usual end and whether it's a night.
[The checks in full](#the-checks-in-full) has the rest of what's proved, and of what's tested.

## The plan in detail

A plan's lines may be in any order, except that rows follow their pattern. A line that starts with `#`
is a comment. The plan is read as if it had none of the invisible characters that Unicode calls default
ignorable, such as direction marks and zero-width spaces, so they're also gone from names and titles.

### Dates, shifts and limits

- **title** gives the heading of the summary, the charts and the calendars. It's optional.
- **zone** names the time zone of the factory's clocks.
- **period** gives the dates to write out. A shift belongs to the date on which it starts, so a night
  that crosses the end of a month counts in full toward the first month.
- **shift** gives a shift's code, its times and its name. **night** does the same for a shift to which
  the limits on nights apply.
- **limit** sets one of these. Every plan needs the first two. Minutes are written as in `10h30m`.

| Limit | Meaning |
|-|-|
| `limit rest 11h` | This is the least rest between any two shifts. |
| `limit shifts 6` | This is the most shifts between days off. |
| `limit nights 4` | This is the most night shifts between days off. |
| `limit rest-after-nights 48h` | This is the least rest between a night shift and one that isn't. |
| `limit day-off 35h` | A day off is a date on which no shift starts. With this limit, it also has to lie between shifts that are this far apart. |

### Patterns, crews and changeovers

- **pattern** has a row for each crew, with `-` for a day off. A crew works along its row, then the
  next, and from the last goes back to the first. Rows of whole weeks start on Monday, and rows of
  any other length aren't tied to the week. A pattern that breaks the limits by itself is refused.
- **crew** says who is in a crew from the very start of the plan. A long list may be spread over several
  lines, and a crew may have no workers until some are transferred. **Don't add a new hire to a working
  crew's line, or delete a leaver:** see [Starters and leavers](#starters-and-leavers).
  A comment can't follow on the same line, and a name may have `#` only before a digit, as in `Temp #1`.
- **transfer** moves a worker to another crew from that date on.
- **changeover** names the crews that work a pattern from that date. Other crews are stood down, and
  a row with no crew is uncovered. The first changeover says where things stand, so its crews take the
  rows in the order written.

At each later changeover, the program chooses the entries. Each of these steps matters only if those
before it tie:
1. It loses the fewest workers' shifts to bridging in the next 28 days.
2. It keeps the crews longest on the shifts that they expected in those days.
3. It counts the days as expected again, over 364 days.
4. It takes the earliest day of the row.

The choice takes a shutdown or a breakdown into account only if it starts at or before 00:00 on the
changeover's date, and then in full, to its end. One that starts later, even on that date, plays no
part, and nor do the transfers and changeovers of later dates. That can cost a bridging day that
foresight would have saved. Crews' entries and crews' own records of shifts are worked out as if there
were no leave, sickness, cover or overtime.

### Shutdowns and breakdowns

- **shutdown** is for work that's called off beforehand, so that nobody comes in. It cancels every
  shift that overlaps it, including the whole of a night that runs into it. It's written as in
  `shutdown 2027-03-26 06:00 to 2027-03-29 Easter`. The times, the `to` part and the reason are
  optional, and a date with no time is closed all day.
  - A reason with a digit, in any script, is a mistake unless the whole reason is in straight double
    quotes, as in `shutdown 2027-03-04 "5-year inspection"`. The wall chart shows it without them.
    A reason that starts with `AM`, `PM`, `until`, `till` or `through` needs quotes too.
  - Only the dates and times before the reason set the span. Words such as `all week` set none, and
    nor does anything in quotes. The wall chart's notes show the span that was read.
- **breakdown** is for when people had come in and are sent home. Use it and not a shutdown for a
  power cut, or the hours that they had worked are lost and count as rest. It's written like a shutdown.
  - A shift that's under way is cut short at the first breakdown's start, and nobody comes back to it.
    It counts as a shift, and as a night if it is one, however short. The hours, the rest after it, the
    calendars and the list of uncovered shifts go by its real end. The wall chart has it as `N*` in
    crews' and workers' rows.
  - A shift that would start at the breakdown's start or during it is canceled, as if by a shutdown.
  - A shutdown cancels a cut shift only if it overlaps the part that's left.

The rest that a shutdown or a breakdown gives counts toward later shifts and changeovers, so it can
save a later bridging day. Neither changes a shift, a bridging day or an uncovered shift that would
anyway be over by the time that it starts.

### Leave, sickness, cover and overtime

- **leave** and **sick** replace each shift that starts on those dates and that the worker would
  otherwise work. Days off, bridging days and canceled shifts stay what they are, and the time counts
  as rest. The `to` part is optional, and both ends count. Spans may overlap, and sickness beats leave.
  The wall chart shows both as `△`. The calendars, the hours and the uncovered list tell them apart.
- **cover** gives a worker that shift on that date, in place of whatever they had, even if it's then
  canceled or cut. So two lines make a swap. A worker can have one for each date. It counts in the
  limits and the totals, so it can cost a later bridging day. The wall chart has it as `+E`, and the
  summary says whether it was accepted, canceled or refused. It's refused, and changes nothing, for
  the first of these that applies:
  1. No row of the pattern has that shift on that date (`no such shift`).
  2. The date is in their leave or sickness (`absent`).
  3. Their crew works that shift (`already on it`).
  4. It would break a limit, given their shifts on earlier dates. If their own shift on that date was
     over by the time that a shutdown or a breakdown started, the rest that it gave doesn't count.
- **overtime** keeps a worker on for that long, in real time, after the shift that they start on that
  date, whether it's their crew's or cover. It's from `1m` to `8h`, and a worker can have one for each
  date. It counts in their hours, toward the shift's date, but is no extra shift and fills no open
  place. The wall chart has it as `E»`, the calendars show the later end and say "with overtime", and
  the summary says when it ends or why it's refused.
  - Rest counts from its end. The overtime is worked, and a later shift with too little rest becomes a
    bridging day, or is refused if it's cover. If they came in for that shift anyway, no line can
    record it, so those hours must be added by hand.
  - A shutdown or a breakdown that starts during it ends it there, and leaves the shift whole.
  - It's refused as `no shift` if they work none that date, and as `stopped` if the shift is cut short
    or a shutdown or a breakdown starts just as it ends.

A shift has an open place for each of its crew who's missing, or one if it has no crew or no workers.
Each stand-in fills one, in the order of the uncovered list, and a shift leaves that list when all
are filled. Spare cover is still worked.

## The command in detail

The command exits with 0 even if shifts are uncovered. It exits with 1 for a mistake in the plan, with
2 for a wrong command line or an unreadable plan, and with 3 if it couldn't write.

For `--who`, a worker is free if they have no shift and no cover line that date, would work this one
with a cover line, and would lose no shift by it in the next 28 days, even past the period's end. The
date has to be in the period, and no folder can be given.

The hours, the calendars and the list of uncovered shifts show sick days. A file that a run replaces
keeps its permissions and its group, and is never more open meanwhile, so `chmod 600` lasts. (If you
may not use that group, its permissions are narrowed instead.) But a file that's new, such as a new
worker's calendar, gets the usual permissions, and so does one that's missing after an interrupted
run. Closing the folder, as by `chmod 700 rota`, protects every file.

## Known limitations

- Shifts' times and the limits have no date, so editing them changes the past. For a shift, you can
  avoid that with a new code and a new pattern.
- Sickness that's entered late can undo a bridging day, or get a refused cover line accepted if that
  line was left in.
- Overtime on the eve of leave or sickness can make that day a bridging day.
- Overtime never makes a shift a night, however late it runs.
- A cover or overtime line that's dated outside the period isn't mentioned, even if its year is a slip.
- Only commas separate workers, and every comma does. So `John Smith, Jr.` is two workers.
- `--who` also says `Nobody is free.` of a shift that isn't run on that date.
- A time that the clocks show twice means the first, so a shutdown or a breakdown can't start in the
  second of two hours that they repeat.

## The checks in full

### Proved

The proofs cover every crew and worker from the first changeover to the end of the period, and know of
no work before that. A canceled shift counts as rest, and cover counts as any other shift. A shift ends
where it was cut short, or after any overtime.

- Everyone gets the plan's rest between any two shifts, and its rest after nights between a night
  and any later shift that isn't one.
- Nobody has more shifts or nights between days off than the plan allows, or works on more dates in
  a row than the limit on shifts.
- A crew follows the pattern from where it entered. It works each shift that's due or has a bridging
  day in its place, unless that shift is canceled or the crew has no workers. It works no other.
- Cover that isn't refused gives the worker the shift that its line names, in place of their own.
  It's never on a date when they're away or their crew works that shift.
- Apart from cover, a worker has the same dates as the crew that they're in at the time, except that
  a bridging day, a leave day or a sick day may replace a shift.
- Nobody has a shift that starts on a date of their leave or sickness. A leave day or a sick day
  falls only on those dates, and only in place of a shift that the limits allowed. Sickness beats leave.
- A shift that's worked has all the overtime that the worker's line for that date asks for, or as much
  as comes before a shutdown or a breakdown. Nobody has any other, and a crew's own record has none.
- A bridging day is given only if the shift would break a limit for the crew or for the worker, or
  if it lay inside an earlier shift that the limits allowed and that was canceled only afterward.
  For example, a shutdown at 05:00 cancels the night, but doesn't give back a shift from 01:00 to 04:00.
- A shift is cut short at the first breakdown that starts partway through it, and nowhere else.
- A shift is canceled only if it starts during a breakdown, or a shutdown overlaps what's left of it.
  Nobody has a shift or overtime that overlaps either.
- Each shift that's due in the period is canceled, is worked by a whole crew, has enough stand-ins,
  or is on the list of uncovered shifts. The list then names its crew and those of them who miss it,
  though it may leave out one who stands in on that shift. Where two rows have the same shift, it's
  only tested that each is listed for itself and that one stand-in doesn't count for both.
- A worker's total of minutes for a span of dates is the sum of their shifts on those dates.

### Checked on every run

If one of these were false, the run would stop before it wrote anything.

- Changeovers and each worker's transfers are in order of date.
- Each crew that a changeover names gets exactly one row, and no other crew gets one.
- No crew's or worker's date is filled in twice, or out of order.

### Only tested

- A plan is read as it's written, and a pattern that breaks the limits by itself is refused.
- Clock times become the right real minutes. Shifts near a clock change are compared with a
  minute-by-minute count in nine zones.
- The entries are the best by the four steps above, given the shutdowns and breakdowns that have
  started. On random plans they're compared with every other choice. Rows of whole weeks start on
  Monday, and the first changeover is taken as written.
- Cover is refused exactly when the four reasons say, with the right reason, and `--who` names just
  those who are free. On random plans these are compared with plain models.
- Leave, sickness, cover and overtime change no crew's entries or record, no earlier date and nobody
  else's dates. The wall chart doesn't tell leave from sickness.
- The summary, the hours, both calendars and the charts show the same overtime, and the summary gives
  the right reason for refusing it.
- The list of uncovered shifts has nothing extra, and has the right head counts and reasons. A bridging
  day names the right limit, and a cover line that's refused changes no file.
- Later changeovers and transfers leave earlier days alone. A shutdown or a breakdown leaves alone
  whatever would anyway be over by its start, and so puts no cover in the place of a past bridging day.
  Adding a breakdown takes from nobody a shift that they had begun.
- The safe way to enter a starter or a leaver changes nobody's earlier days.
- A bridging day always stays when its shift lay inside a night that was canceled afterward, unless the
  worker's crew would have been bridged for that night. A night of cover counts as canceled from the
  right time.
- The files say what was decided. On random plans, the charts, both calendars, every total of hours,
  the list of uncovered shifts and the summary's bridging days are read back, and are compared with the
  shifts that were worked out or with each other. test/audit.py checks a large plan's files against
  Python's time zones.
- A power cut, a failing disk or two runs at once never leave files from two plans in one folder. A run
  that's cut short may leave some missing, until the next. One that finds a file, a folder or a link in
  its way changes nothing.
- A replaced file keeps any mode and its group, and is no more open at any step of a run.

The random plans have seven zones, six sets of limits, patterns of one to five rows of up to three
weeks, up to five crews with leave, sickness, cover and overtime, and up to eight weeks of history
before a period of four. Ties between entries are also tried on patterns of up to 48 weeks.

To run all of these checks, use `stet prove --thorough` and then `stet test --thorough --scripts`.
