# Notes

## Open questions about the spec
None.

## Rules that must always hold
1. Nobody gets less rest than the limits allow, even across a changeover, a transfer or a clock change,
   and counting cover. Rest counts from a shift's real end, whether it's cut short or has overtime.
2. Nobody works more shifts or nights in a row than the limits allow, counting cut shifts and cover.
3. Nobody loses a shift to a bridging day unless they or their crew need it.
4. My calendar and the wall chart agree, shift for shift.
5. My hours are the minutes that I really work, including on nights when the clocks change. Every
   minute worked before a breakdown is in my hours and on my calendar.
6. Every shift that the pattern calls for is worked by its whole crew up to any breakdown, is canceled
   by a shutdown or a breakdown, has a stand-in for each open place, or is on the list of uncovered shifts.
7. Adding a changeover or a transfer, or extending the period, never changes the days before it.
   Nor does a starter or a leaver who is transferred from or to a crew that no changeover names.
8. Adding or removing a breakdown or a shutdown never changes a shift, a bridging day or an uncovered
   shift that would anyway be over by its start.
9. Nobody has a shift that starts on a date of their leave or sickness.
10. My leave, sickness, cover or overtime never changes my earlier dates, or anybody else's shifts,
    hours and bridging days. Crews' entries and crews' own records are worked out as if those lines
    weren't there.
11. The wall chart doesn't tell leave from sickness.
12. Cover never takes the place of a bridging day that's already past. If the worker's own shift was
    over before a stoppage canceled or cut their night before, or ended the overtime after it, cover
    on that date is judged without the rest that the stoppage gave.
13. My hours, my calendars and the wall chart show the same overtime.
14. Overtime is no extra shift, and fills no open place. Nobody works it during a stoppage.
15. A date or a time that I write in digits is never taken for a reason, unless I quote it.
16. An invisible character never changes an answer, whether it's in the plan or after `--who` or `--on`.
17. A file that a run replaces keeps its permission bits, and is never more open meanwhile.
18. A cover line that's refused changes no file.
19. Overtime is worked even if it leaves too little rest. The later shift is then bridged, or refused
    if it's cover.

## Other rules that a user would notice
- A night that crosses the end of a month counts in full toward the month in which it starts, so that
  a month's total is the sum of the shifts on that month's wall chart.
- A shift counts from its start to its end, with nothing taken off for meal breaks.
- A bridging day is a day off and adds no minutes. The totals count bridging days in a column of
  their own, for a factory that pays them.
- People start rested at the first changeover. To carry history forward, keep the earlier changeovers
  in the plan and move only the period.
- A bridging day replaces the first shift that would break a limit. No shift is moved or shortened
  to avoid one, and nobody is called in to cover it without a cover line.
- A crew has its own record of shifts. When that needs a bridging day, the whole crew is off, even if
  all its workers are rested and have just joined. Giving them a crew with a new name avoids that. A
  crew with no workers works no shifts.
- A bridging day stays when its shift lay inside a night that's canceled afterward (rule 8). It counts
  as needed (rule 3), since they were on that night at the time.
- A crew's days as expected run until the first that differs, and the crews' counts are added up,
  whatever their sizes. Crews that tie in every count get their rows in a fixed but arbitrary order.
- Rest is measured in real minutes, so the spring clock change can call for a bridging day in a
  pattern that otherwise just meets a limit.
- A time that the clocks skip means the instant of their jump, and a time that they show twice means
  the first. A shift that's skipped entirely doesn't take place, and one whose start is pushed past
  midnight keeps its date, for leave and sickness too.
- Patterns keep turning through a shutdown or a breakdown, and a canceled shift isn't listed as uncovered.
- A night that runs into a shutdown is canceled whole and adds no minutes. But if that shutdown starts
  after 00:00 on a changeover's date, the entries are chosen as if it hadn't canceled the night.
- A breakdown with no time starts at 00:00, so it cuts the night before short at midnight.
- A night that starts on the eve of leave or sickness is worked to its end.
- Leave and sickness count as rest from their first date. So a bridging day that their rest makes
  needless becomes a leave day or a sick day, or after them a shift.
- A crew doesn't work a shift that's canceled or that it has a bridging day for, so its own workers'
  cover lines for that shift aren't `already on it`. One who is rested can stand in for their own crew,
  and then fills one place like any other stand-in.
- Cover for a shift that the clocks skip entirely, or before the first changeover, is `no such shift`.
- Canceled cover shows as any canceled shift does, and the worker is still `covering` in the list of
  uncovered shifts if that left their crew short.
- The list of uncovered shifts names all of the crew who are missing, even if some have stand-ins. Its
  reasons are always as if the refused cover lines weren't there. It blames overtime for a bridging day
  that the worker then wouldn't have without their overtime lines, then cover if they wouldn't have it
  without their other cover lines too, and otherwise a transfer. Causes are separated by semicolons.
- Overtime doesn't make a shift a night, however late it runs. It may run into a date of leave or
  sickness, as a night may.
- For `--who`, a later cover shift that would be refused is a lost shift, and a leave day or a sick
  day that would become a bridging day isn't. An overtime line for that date counts as worked after
  the cover.
- The wall chart's rows of uncovered and short-handed shifts have no stars.
- In a reason, a digit is one of Unicode's decimal digits, so `CO₂` and `Ⅳ` have none. A quoted reason
  may have quotes inside it, but `"Fire" 15:00 "drill"` is two quotations, and so is a mistake.
- A worker who is under two crews on one wall chart has their whole month's hours in both rows.
- Workers' names must differ by more than case or what stands between their words, since they name
  files. So `Ann-Marie` and `ann marie` are the same worker, and `Annmarie` is another.
- Dates run from 1973 to 9998. Time zone rules are those built into the program.
- The folder's `.shiftcal-files` lists the files that the next run may remove or replace, even if
  they've been edited. If anything else is in the way, such as a link in place of `calendars`, the
  run stops before it changes anything.
- A link in place of a listed file is replaced by a new file, with the usual permissions.
- An interrupted run may leave hidden files named `.shiftcal-old-…` and `.shiftcal-new-…`. The next
  run removes them.
