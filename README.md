# shiftcal

Expands crews' rotation patterns into wall charts and personal calendars. At each change of pattern
it chooses where each crew enters the new cycle, and gives a bridging day off to any crew or
transferred worker who would otherwise break the agreed limits on work and rest.

    stet release -o out/shiftcal
    out/shiftcal examples/oakfield.plan         # prints the entries and bridging days that it chose
    out/shiftcal examples/oakfield.plan rota    # also writes these files in rota/

| File | What it has |
|-|-|
| `charts/2027-03.html` | A wall chart for each month, with a row for each crew and each worker |
| `calendars/ann-berg.html` | A worker's calendar, to print |
| `calendars/ann-berg.ics` | The same for a phone. Subscribe to it, or clear the old events before importing it again |
| `hours.csv` | Each worker's shifts, bridging days and real minutes for each month |
| `uncovered.csv` | Each shift that nobody works or that's short-handed, with who is missing and why |

A run replaces the files of the last run in that folder, and touches no others. It exits with 0 even
if shifts are uncovered, with 1 for a mistake in the plan, with 2 for a wrong command line or an
unreadable plan, and with 3 if it couldn't write.

## The plan

A plan is a text file. Its lines may be in any order, except that rows follow their pattern.

    # A line that starts with # is a comment.
    title Oakfield Furniture
    zone Europe/Berlin
    period 2027-03-01 to 2027-04-30

    limit rest 11h
    limit shifts 6

    shift E 06:00-14:00 Early
    shift L 14:00-22:00 Late
    night N 22:00-06:00 Night

    pattern two-shift
    row E E E E E - -
    row L L L L L - -

    pattern three-shift
    row E E E E E - -
    row N N N N N - -
    row L L L L L - -

    crew A: Ann Berg, Ali Demir
    crew B: Bo Lind, Bea Kranz
    crew C: Cy Okafor

    changeover 2027-03-01 two-shift A B
    changeover 2027-03-17 three-shift A B C
    transfer 2027-03-24 Bea Kranz to A
    shutdown 2027-03-26 06:00 to 2027-03-29 Easter

- **period** gives the dates to write out. A shift belongs to the date on which it starts.
- **night** declares a shift to which the limits on nights apply.
- **pattern** has a row for each crew, with `-` for a day off. A crew works along its row, then the
  next, and from the last goes back to the first. Rows of whole weeks start on Monday, and rows of
  any other length aren't tied to the week. A pattern that breaks the limits by itself is refused.
- **crew** may be repeated to add more workers, and may have none until some are transferred.
- **changeover** names the crews that work a pattern from that date. Other crews are stood down, and
  a row with no crew is uncovered. The first changeover says where things stand: its crews take the
  rows in the order written. At later ones the program chooses the entries that lose the fewest
  workers' shifts to bridging in the next 28 days, and among those, the ones that keep crews longest
  on the shifts that they expected. The choice takes a shutdown into account only if it starts at or
  before 00:00 on the changeover's date, and then in full, to its end. One that starts later, even
  on that date, plays no part, which can cost a bridging day that foresight would have saved.
- **shutdown** cancels every shift that overlaps it, including a night that runs into it. The times,
  the `to` part and the reason are optional, and a date with no time is closed all day. The rest
  that it gives counts toward later shifts and changeovers, so it can save a later bridging day. It
  never changes a shift, a bridging day or an uncovered shift that's over by the time that it starts.

| Limit | Meaning |
|-|-|
| `limit rest 11h` | The least rest between any two shifts. Required. Minutes are written as in `10h30m` |
| `limit shifts 6` | The most shifts between days off. Required |
| `limit nights 4` | The most night shifts between days off |
| `limit rest-after-nights 48h` | The least rest between a night shift and one that isn't |
| `limit day-off 35h` | The least rest that counts as a day off. Without it, any date on which no shift starts counts |

## What's proved, and what's only tested

Proved, for each crew's and each worker's list of shifts, from the first changeover on:
- Any two shifts are at least the plan's rest apart, and a night is at least the rest after nights
  before any later shift that isn't one.
- There are never more shifts or nights between days off than the plan allows, and never more
  working dates in a row than the limit on shifts.
- A shift that's offered to the list is refused only if working it would break a limit.
- The lookup by date that charts and calendars use finds exactly the shifts in the list.
- The minutes totaled for a span of dates are the sum of the lengths of the shifts that start in it.

Only tested:
- Reading the plan, and turning its clock times into real minutes, including when the clocks change.
- That each worker is offered their crew's shifts, that shutdowns cancel them, and that the list of
  uncovered shifts is complete.
- That no other choice of entries loses fewer shifts, given the shutdowns that have started, and that
  later changeovers and transfers leave earlier days alone.
- That a shutdown leaves alone whatever is over by its start. To that end, a shift that lay inside
  someone's night, before a shutdown canceled that night, is bridged without being offered to the list.
- Writing the files. Charts, both calendars and totals are read back and compared on random plans,
  and test/audit.py checks a large plan's files against Python's time zones.
- That a power cut, a failing disk or two runs at once never leave files from two plans in one
  folder. A run that's cut short may leave some missing, until the next.
