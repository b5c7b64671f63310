# Notes

A stoppage is a shutdown or a breakdown.

## Rules that must always hold
1. Nobody gets less rest than the limits allow, even across a changeover, a transfer or a clock change,
   and counting cover. Rest counts from a shift's real end, whether it's cut short or has overtime.
   Overtime that leaves too little is still worked: the later shift is bridged, or refused if it's cover.
2. Nobody works more shifts or nights in a row than the limits allow. Cut shifts and cover count, and
   overtime is no extra shift.
3. Nobody loses a shift to a bridging day unless they or their crew need it. One whose shift lay inside
   a night that was canceled afterward counts as needed, since they were on that night at the time.
4. My calendars and the wall chart agree, shift for shift, and they and my hours show the same overtime.
5. My hours are the minutes that I really work, including on nights when the clocks change. Every
   minute worked before a breakdown is in my hours and on my calendar.
6. Every shift that the pattern calls for is worked by its whole crew up to any breakdown, is canceled
   by a stoppage, has a stand-in for each open place, or is on the list of uncovered shifts. Overtime
   fills no open place.
7. Adding a changeover or a transfer, or extending the period, never changes the days before it.
   Nor does a starter or a leaver who is transferred from or to a crew that no changeover names.
8. Adding or removing a stoppage never changes a shift, a bridging day or an uncovered shift that would
   anyway be over by its start. So it never puts cover in the place of a past bridging day: if the
   worker's own shift was over before a stoppage canceled or cut their night before, or ended the
   overtime after it, cover on that date is judged without the rest that the stoppage gave.
9. Nobody has a shift that starts on a date of their leave or sickness, or works during a stoppage,
   even as overtime.
10. My leave, sickness, cover or overtime never changes my earlier dates, or anybody else's shifts,
    hours and bridging days. Crews' entries and crews' own records are worked out as if those lines
    weren't there.
11. A cover line that's refused changes no file, not even a reason in the list of uncovered shifts.
12. The wall chart doesn't tell leave from sickness.
13. A date or a time that I write in digits is never taken for a reason, unless I quote it.
14. An invisible character never changes an answer, whether it's in the plan or after `--who` or `--on`.
15. A file that a run replaces keeps its permission bits, and is never more open meanwhile.

## Other rules that a user would notice

### Hours and clocks
- A shift counts from its start to its end, with nothing taken off for meal breaks.
- A bridging day or a canceled shift adds no minutes.
- Rest is measured in real minutes, so the spring clock change can call for a bridging day in a
  pattern that otherwise just meets a limit.
- A time that the clocks skip means the instant of their jump. A shift that's skipped entirely doesn't
  take place, and one whose start is pushed past midnight keeps its date, for leave and sickness too.
- Dates run from 1973 to 9998. Time zone rules are those built into the program.

### Entries and bridging days
- People start rested at the first changeover. To carry history forward, keep the earlier changeovers
  in the plan and move only the period.
- A bridging day replaces the first shift that would break a limit. No shift is moved or shortened
  to avoid one, and nobody is called in to cover it without a cover line.
- A crew has its own record of shifts. When that needs a bridging day, the whole crew is off, even if
  all its workers are rested and have just joined. Giving them a crew with a new name avoids that. A
  crew with no workers works no shifts.
- A crew's days as expected run until the first that differs, and the crews' counts are added up,
  whatever their sizes. Crews that tie in every count get their rows in a fixed but arbitrary order.

### Stoppages
- Patterns keep turning through a stoppage, and a canceled shift isn't listed as uncovered.
- A breakdown with no time starts at 00:00, so it cuts the night before short at midnight.
- In a reason, a digit is one of Unicode's decimal digits, so `CO₂` and `Ⅳ` have none. A quoted reason
  may have quotes inside it, but `"Fire" 15:00 "drill"` is two quotations, and so is a mistake.

### Leave, sickness, cover and overtime
- A night or overtime that runs into a date of leave or sickness is worked to its end.
- Leave and sickness count as rest from their first date. So a bridging day that their rest makes
  needless becomes a leave day or a sick day, or after them a shift.
- A crew doesn't work a shift that's canceled or that it has a bridging day for, so its own workers'
  cover lines for that shift aren't `already on it`. One who is rested can stand in for their own crew,
  and then fills one place like any other stand-in.
- Cover for a shift that the clocks skip entirely, or before the first changeover, is `no such shift`.
- Canceled cover shows as any canceled shift does, and the worker is still `covering` in the list of
  uncovered shifts if that left their crew short.
- For `--who`, a later cover shift that would be refused is a lost shift, and a leave day or a sick
  day that would become a bridging day isn't. An overtime line for that date counts as worked after
  the cover.

### The files
- The list of uncovered shifts names all of the crew who are missing, even if some have stand-ins. It
  blames overtime for a bridging day that the worker wouldn't have without their overtime lines, then
  cover if they wouldn't have it without their cover lines too, and otherwise a transfer. Causes are
  separated by semicolons.
- A worker who is under two crews on one wall chart has their whole month's hours in both rows.
- Workers' names must differ by more than case or what stands between their words, since they name
  files. So `Ann-Marie` and `ann marie` are the same worker, and `Annmarie` is another.
- The folder's `.shiftcal-files` lists the files that the next run may remove or replace, even if
  they've been edited. A link in place of a listed file is replaced by a new file, with the usual
  permissions.
- An interrupted run may leave hidden files named `.shiftcal-old-…` and `.shiftcal-new-…`. The next
  run removes them.
