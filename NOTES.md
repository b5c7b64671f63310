# Notes

## Open questions about the spec
- **Which month gets a night that crosses the end of a month?** All of it goes to the month in which
  it starts, so that a month's total is the sum of the shifts on that month's wall chart.
- **Do meal breaks count as work?** The spec names none, so a shift counts from its start to its end.
- **Is a bridging day paid?** It's a day off and adds no minutes. The totals count bridging days in a
  column of their own, for a factory that pays them.
- **What did people work before the first changeover?** The plan doesn't say, so they start rested.
  To carry history forward, keep the earlier changeovers in the plan and move only the period.

## Rules that must always hold
1. Nobody gets less rest than the limits allow, even across a changeover, a transfer or a clock change.
2. Nobody works more shifts or nights in a row than the limits allow.
3. Nobody loses a shift to a bridging day unless they or their crew need it.
4. My calendar and the wall chart agree, shift for shift.
5. My hours are the minutes that I really work, including on nights when the clocks change.
6. Every shift that the pattern calls for is worked by its whole crew, falls in a shutdown, or is on
   the list of uncovered shifts.
7. Adding a changeover or a transfer, or extending the period, never changes the days before it.
