import ./dates
import ./limits { Duty, Minute }
import ./patterns { Place }
import ./plan_reader
import ./plans { AwayKind, Stoppage, StoppageKind, Worker }
import ./schedules { Entry }
import ./samples { all_days, crew_strips, factory_with, is_allowed, stayed_on, strip }
import ./stories { EventOffset, Offset, Story }

const fortnight = "period 2027-03-01 to 2027-03-14"

fn worker_strips(plan: Plan) -> List<Text> { build(plan).workers.map(each => strip(plan, each)) }

test "crews rotate through the rows, and a crew that isn't named is stood down" {
  plan = factory_with([fortnight, "changeover 2027-03-01 two A B"])
  expect crew_strips(plan) == ["EEEEE--LLLLL--", "LLLLL--EEEEE--", "--------------"]
  expect build(plan).gaps == []
}

test "a crew is bridged across a changeover, by shifts from before the period too" {
  plan = factory_with([
    "period 2027-03-08 to 2027-03-14",
    "changeover 2027-03-01 weekend-nights A",
    "changeover 2027-03-08 earlies A",
  ])
  expect worker_strips(plan)[..2] == ["bEEEE--", "bEEEE--"]
  expect build(plan).gaps
    is [Gap { causes: [:crew_bridging(:rest)], working: 0, missing: [0, 1], .. }]
}

test "a crew is bridged for its own record, even if all its workers are rested" {
  plan = factory_with([
    "period 2027-03-08 to 2027-03-14",
    "changeover 2027-03-01 weekend-nights A",
    "changeover 2027-03-08 earlies A",
    "transfer 2027-03-08 Ann to B",
    "transfer 2027-03-08 Al to B",
    "transfer 2027-03-08 Cy to A",
  ])
  expect worker_strips(plan)[4] == "bEEEE--"
  expect build(plan).gaps is [Gap { causes: [:crew_bridging(:rest)], missing: [4], .. }]
}

test "a transferred worker is bridged, and their new crew works on" {
  plan = factory_with([fortnight, "changeover 2027-03-01 two A B", "transfer 2027-03-03 Bo to A"])
  expect worker_strips(plan)[1..4] == ["EEEEE--LLLLL--", "LLbEE--LLLLL--", "LLLLL--EEEEE--"]
  expect build(plan).gaps
    is [Gap { causes: [:bridging_after_transfer], working: 2, missing: [2], .. }]
}

test "a shutdown cancels the night that runs into it, and the pattern keeps turning" {
  plan = factory_with([
    fortnight,
    "changeover 2027-03-01 three A B C",
    "shutdown 2027-03-05 to 2027-03-09 06:00",
  ])
  expect crew_strips(plan) == ["EEEEx--xNNNN--", "NNNxx--xLLLL--", "LLLLx--xEEEE--"]
  expect build(plan).gaps == []
}

test "a canceled night saves a bridging day, unless that shift is over before the shutdown" {
  // Ann was still on Tuesday's night for the whole of Wednesday's kiln watch.
  (shutdown, expected) = each(
    ("", "NNbKK--"),
    ("shutdown 2027-03-03 04:00 to 2027-03-03 05:00", "NxbKK--"),
    ("shutdown 2027-03-03 03:59 to 2027-03-03 05:00", "NxxKK--"),
    ("shutdown 2027-03-03 00:30 to 2027-03-03 01:00", "NxKKK--"),
  )
  plan = factory_with([
    "period 2027-03-01 to 2027-03-07",
    "shift K 01:00-04:00 Kiln watch",
    "pattern watches\nrow K K K K K - -",
    "pattern both\nrow N N N N N - -\nrow K K K K K - -",
    "changeover 2027-03-01 both A B",
    each("changeover 2027-03-03 watches A", "transfer 2027-03-03 Ann to B"),
    shutdown,
  ])
  expect worker_strips(plan)[0] == expected
}

test "the first breakdown cuts a shift short, and a shutdown cancels only what's left" {
  // This is about Tuesday's night, from 22:00 to 06:00.
  (lines, minutes) = each(
    ("breakdown 2027-03-03 06:00", 480),
    ("breakdown 2027-03-03 05:59", 479),
    ("breakdown 2027-03-03", 120),
    ("breakdown 2027-03-02 22:01 to 2027-03-02 22:02", 1),
    ("breakdown 2027-03-02 22:00 to 2027-03-02 22:01", 0),
    ("breakdown 2027-03-02 21:00 to 2027-03-02 22:01", 0),
    ("breakdown 2027-03-02 21:00 to 2027-03-02 22:00", 480),
    ("breakdown 2027-03-03 04:00\nbreakdown 2027-03-02 23:00 to 2027-03-02 23:05", 60),
    ("breakdown 2027-03-03 04:00\nbreakdown 2027-03-02", 0),
    ("breakdown 2027-03-03 04:00\nshutdown 2027-03-03 04:00", 360),
    ("breakdown 2027-03-03 04:00\nshutdown 2027-03-03 03:59", 0),
  )
  plan = factory_with(["period 2027-03-02 to 2027-03-02", "changeover 2027-03-01 three A B", lines])
  night_worker = build(plan).workers[2]
  expect night_worker.minutes_in(plan.period) == minutes
  expect strip(plan, night_worker) == if minutes > 0 { "N" } else { "x" }
}

test "a cut night counts toward the limit on nights, however short it is" {
  (time, expected) = each(("22:01", "NNNNb--"), ("22:00", "xNNNN--"))
  plan = plan_reader.read_plan("""
    zone Europe/Berlin
    period 2027-03-01 to 2027-03-07
    limit rest 11h
    limit shifts 6
    limit nights 4
    night N 22:00-06:00 Night
    pattern nights
    row N N N N - - -
    row - N N N N - -
    crew A: Ann
    crew B: Bo
    changeover 2027-03-01 nights A B
    transfer 2027-03-05 Ann to B
    breakdown 2027-03-01 {time}
    """)
  expect worker_strips(plan)[0] == expected
}

test "a row with no crew, or with an empty one, is uncovered" {
  plan =
    factory_with(["period 2027-03-01 to 2027-03-01", "crew D:", "changeover 2027-03-01 three A D"])
  expect build(plan).gaps.map(gap => gap.causes) == [[:empty_crew], [:no_crew]]
}

test "the hour that the clocks skip isn't rest" {
  // From 19:00 on Saturday to 06:00 on Sunday is usually just enough.
  plan = plan_reader.read_plan("""
    {samples.factory}
    period 2027-03-20 to 2027-03-28
    shift D 11:00-19:00 Day
    pattern weekends
    row - - - - - D E
    changeover 2027-03-20 weekends A
    """)
  expect crew_strips(plan)[0] == "DE-----Db"
}

// Whether the shift of the date before spanned all of `duty`, in a schedule as it stood in duty's
// last minute.
fn was_still_at_work(plan: Plan, duty: Duty, whose: fn(Roster) -> Schedule) -> Bool {
  then = build(samples.as_known_at(plan, duty.end - 1))
  whose(then).on(duty.day - 1) is :work(earlier) and duty.end < earlier.end
}

// Whether the worker at `index` may work `duty`, after their shifts on earlier dates.
fn may_work(plan: Plan, roster: Roster, index: Size, duty: Duty) -> Bool {
  schedule = roster.workers[index]
  is_allowed(plan.limits, schedule.diary.duties.filter(each => each.day < duty.day) + [duty])
    and not (schedule.on(duty.day - 1) is :absent(:canceled(_))
      and was_still_at_work(plan, duty, then => then.workers[index]))
}

fn is_away(worker: Worker, kind: AwayKind, day: Day) -> Bool {
  worker.away.any(away => away.kind == kind and away.span.days().has(day))
}

// What should come of a cover line, in the README's words.
fn expected_outcome(plan: Plan, roster: Roster, index: Size, day: Day) -> Text {
  worker = plan.workers[index]
  rows = samples.rows_on(plan, roster.seatings, day)
  (_, whole) =
    rows.first_where(((_, duty)) => duty.shift == worker.covers[day]) else return "no such shift"
  if AwayKind.all.any(kind => is_away(worker, kind, day)) { return "absent" }
  of_crew = roster.crews[worker.crew_on(day)].on(day)
  if of_crew is :work(own) and own.shift == whole.shift { return "already on it" }

  // The limits hold now, and held when their own shift was over, whatever stopped work afterward.
  if not may_work(plan, roster, index, plan.cut_short(whole)) { return "limit" }
  if of_crew is :work(own) | :absent(:bridging(schedules.Bridge { missed: own, .. })) {
    then = samples.as_known_at(plan, (own.uncut_end else own.end) - 1)
    if not may_work(then, build(then), index, then.cut_short(whole)) { return "limit" }
  }

  if samples.what_is_left(plan, whole) is none { "canceled" } else { "accepted" }
}

test "workers work their cover or their crew's shifts, unless away or over a limit" (story: Story) {
  plan = story.plan()
  roster = build(plan)
  for index, worker in plan.workers {
    for day in all_days(plan) {
      own = roster.workers[index].on(day)
      if worker.covers.get(day) is some(shift) {
        outcome = roster.outcomes[index][day]
        expect expected_outcome(plan, roster, index, day) == match outcome {
          :accepted => "accepted"
          :canceled => "canceled"
          :no_such_shift => "no such shift"
          :away => "absent"
          :already_on_it => "already on it"
          :breaks(_) => "limit"
        }

        if outcome is :accepted | :canceled {
          whole = patterns.duty_on(plan.shifts, shift, plan.clocks, day) else panic("it's due")
          expect match samples.what_is_left(plan, Duty { ..whole, is_cover: true }) {
            some(left) => own == :work(stayed_on(plan, worker, left))
            none => own is :absent(:canceled(canceled)) and canceled.duty.shift == shift
          }

          continue
        }
      }

      match roster.crews[worker.crew_on(day)].on(day) {
        :work(usual) => {
          duty = stayed_on(plan, worker, usual)
          if not may_work(plan, roster, index, duty) {
            expect own is :absent(:bridging(bridge)) and bridge.missed == duty
          } else if is_away(worker, :sickness, day) {
            expect own == :absent(:away(:sickness, duty))
          } else if is_away(worker, :leave, day) {
            expect own == :absent(:away(:leave, duty))
          } else {
            expect own == :work(duty)
          }
        }
        :absent(:canceled(canceled)) => {
          duty = Duty { ..canceled.duty, overtime_asked: worker.overtime.get(day) else 0 }
          expect own == :absent(:canceled(schedules.Cancellation { ..canceled, duty }))
        }
        other => expect own == other
      }
    }
  }
}

test "my own lines change no earlier date, and nobody else's" (story: Story) {
  plan = story.plan()
  roster = build(plan)
  plain = build(samples.without_own_lines(plan))
  expect roster.seatings == plain.seatings
  days = all_days(plan)
  for crew, schedule in roster.crews {
    expect days.all(day => schedule.on(day) == plain.crews[crew].on(day))
  }

  // Takes away one worker's lines from some date on.
  for index, worker in plan.workers {
    starts = worker.away.map(away => away.span.first) + worker.covers.keys()
    for from in starts.last_items(2) + worker.overtime.keys().last_items(1) {
      var fewer = copy plan
      fewer.workers[index].away.retain(away => away.span.first < from)
      fewer.workers[index].covers.retain((day, _) => day < from)
      fewer.workers[index].overtime.retain((day, _) => day < from)
      for other, schedule in build(fewer).workers {
        kept = days.filter(day => other != index or day < from)
        expect kept.all(day => schedule.on(day) == roster.workers[other].on(day))
      }
    }
  }
}

test "a crew is bridged only when it would break a limit" (story: Story) {
  plan = story.plan()
  for crew, schedule in build(plan).crews {
    for day in all_days(plan) {
      :absent(:bridging(bridge)) = schedule.on(day) else continue
      before = schedule.diary.duties.filter(duty => duty.day < bridge.missed.day)
      expect not is_allowed(plan.limits, before + [bridge.missed])
        or was_still_at_work(plan, bridge.missed, then => then.crews[crew])
    }
  }
}

// Returns the shift that's worked on `day`, up to its own end.
fn turn_on(schedule: Schedule, day: Day) -> Duty? {
  if schedule.on(day) is :work(duty) { duty.without_overtime() } else { none }
}

test "each shift that's due is either worked by a whole crew or listed" (story: Story) {
  // The next test has stand-ins.
  var plan = story.plan()
  for edit worker in plan.workers { worker.covers.clear() }
  roster = build(plan)
  for day in plan.period.first..=plan.period.last {
    seats =
      roster.seatings.last_where(each => each.changeover.day <= day) else panic("there's a first")
    pattern = plan.patterns[seats.changeover.pattern]
    column = (seats.column + day - seats.changeover.day) % pattern.width
    var due = List<Size>()
    for row in pattern.cycle.chunks(pattern.width) {
      shift = row[column] else continue
      duty = patterns.duty_on(plan.shifts, shift, plan.clocks, day) else continue
      if samples.what_is_left(plan, duty) is not none { due.push(shift) }
    }

    var accounted = roster.gaps.filter(gap => gap.duty.day == day).map(gap => gap.duty.shift)
    for members in plan.members_on(day) {
      turns = members.map(worker => turn_on(roster.workers[worker], day))
      if turns.first() is some(some(duty)) and turns.all(turn => turn == duty) {
        accounted.push(duty.shift)
      }
    }

    expect accounted.sorted() == due.sorted()
  }
}

test "crews go through the pattern, and each gap says who is missing" (story: Story) {
  plan = story.plan()
  roster = build(plan)
  expect roster.seatings.map(seats => seats.changeover) == plan.changeovers

  var gaps = List<(Duty, Size?, Size, List<Size>)>()
  for day in all_days(plan) {
    seats =
      roster.seatings.last_where(each => each.changeover.day <= day) else panic("there's a first")
    var unplaced = List.filled_by(plan.workers.size, worker => Size(worker))
    var resting = Set.of(List.filled_by(plan.crews.size, crew => crew))
    for row, seated in seats.crews_by_row {
      days = day - seats.changeover.day
      pattern = plan.patterns[seats.changeover.pattern]
      shift =
        samples.walk(pattern, Place { row, column: seats.column }, days + 1)[days] else continue
      whole = patterns.duty_on(plan.shifts, shift, plan.clocks, day) else continue
      left = samples.what_is_left(plan, whole)
      (duty, is_canceled) = (left else whole, left is none)
      members = List
        .filled_by(plan.workers.size, worker => Size(worker))
        .filter(worker => seated == plan.workers[worker].crew_on(day))
      if seated is some(crew) {
        resting.retain(other => other != crew)
        expect match roster.crews[crew].on(day) {
          :absent(:canceled(_)) => is_canceled
          :absent(:away(_, _)) => false
          :off => not is_canceled and members.is_empty()
          :work(due) | :absent(:bridging(schedules.Bridge { missed: due, .. })) =>
            due == duty and not is_canceled and not members.is_empty()
        }
      }

      missing = members.filter(worker => turn_on(roster.workers[worker], day) != duty)
      var open = if members.is_empty() { 1 } else { missing.size }, placed = List<Size>()
      for worker in unplaced {
        if open > 0 and turn_on(roster.workers[worker], day) == Duty { ..duty, is_cover: true } {
          placed.push(worker)
          open -= 1
        }
      }

      unplaced.retain(worker => not placed.has(worker))
      if plan.period.has(day) and not is_canceled and open > 0 {
        working = members.size - missing.size + placed.size
        gaps.push((duty, seated, working, missing.filter(worker => not placed.has(worker))))
      }
    }

    for crew in resting { expect roster.crews[crew].on(day) is :off }
  }

  expect roster.gaps.map(gap => (gap.duty, gap.crew, gap.working, gap.missing)) == gaps
}

test "a short-handed shift counts all who are missing" {
  plan = factory_with([
    fortnight,
    "changeover 2027-03-01 two A B",
    "transfer 2027-03-03 Bo to A",
    "transfer 2027-03-03 Bea to A",
  ])
  expect build(plan).gaps[0]
    is Gap { causes: [:bridging_after_transfer], working: 2, missing: [2, 3], .. }
}

test "later changeovers, transfers and dates don't change earlier days" (
  story: Story,
  last: Offset,
) {
  // Stoppages stay, since the last night may run into one. The next test is about them.
  plan = story.plan()
  shortened = Story { ..story, events: story.events.filter(event => event.at <= last) }.plan(last)
  var earlier = Plan { ..shortened, stoppages: plan.stoppages }

  // An event that's left out may have had overtime on its eve, which is one of the earlier days.
  for index, worker in plan.workers {
    earlier.workers[index].overtime = worker.overtime
    earlier.workers[index].overtime.retain((day, _) => day <= shortened.period.last)
  }

  expect build(plan).workers.map(each => strip(earlier, each)) == worker_strips(earlier)
}

test "someone who starts or leaves by a transfer changes nobody's earlier days" (
  story: Story,
  at: EventOffset,
  is_starter: Bool,
  choice: u8,
) {
  plan = story.plan()
  day = plan.period.first + at
  outside = plan.crews.size
  var changed = Plan { ..plan, crews: plan.crews + ["Outside"] }
  if is_starter {
    changed.workers.push(Worker {
      name: "New",
      file_stem: "new",
      first_crew: outside,
      transfers: [plans.Transfer { day, crew: Int(choice) % plan.crews.size }],
      away: [plans.Away { kind: :leave, span: plans.Period { first: day - 100, last: day - 1 } }],
    })
  } else {
    edit leaver = changed.workers[Int(choice) % plan.workers.size]
    leaver.transfers = leaver.transfers.filter(transfer => transfer.day < day)
      + [plans.Transfer { day, crew: outside }]
    leaver.away.push(plans.Away {
      kind: :leave,
      span: plans.Period { first: day, last: day + 100 },
    })
  }

  (before, after) = (build(plan), build(changed))
  for earlier in all_days(plan).filter(each => each < day) {
    for crew, schedule in before.crews {
      expect after.crews[crew].on(earlier) == schedule.on(earlier)
    }

    for index, schedule in before.workers {
      expect after.workers[index].on(earlier) == schedule.on(earlier)
    }
  }

  expect after.gaps.filter(gap => gap.duty.day < day)
    == before.gaps.filter(gap => gap.duty.day < day)
}

fn is_over(plan: Plan, duty: Duty, now: Minute) -> Bool {
  (duty.uncut_end else duty.end) <= now
    or plan.stoppages.any(each => each.kind is :breakdown and duty.start < each.start <= now)
}

// Returns the shift if it's over by `now`, with the overtime that had been worked by then.
fn over_by(plan: Plan, duty: Duty, now: Minute) -> Duty? {
  shift = duty.without_overtime()
  if not is_over(plan, shift, now) { return none }
  end = min(duty.end, now)
  Duty { ..duty, end, overtime: u16(end - shift.end) }
}

// What's over by some instant, and the entries of each changeover whose date has begun.
data Past { entries: List<List<Entry>>, gaps: List<Gap>, seatings: List<Seating> }

// A shift that `roster` cuts short at `now` counts only if `plan` would have ended it anyway.
fn past_at(plan: Plan, roster: Roster, now: Minute) -> Past {
  Past {
    entries: (roster.crews + roster.workers).map(schedule => {
      all_days(plan).filter_map(day => match schedule.on(day) {
        :work(duty) => over_by(plan, duty, now).map(over => Entry.work(over))
        :absent(:bridging(bridge)) => over_by(plan, bridge.missed, now)
          .map(missed => Entry.absent(:bridging(schedules.Bridge { ..bridge, missed })))
        else => none
      })
    }),
    gaps: roster.gaps.filter(gap => is_over(plan, gap.duty, now)),
    seatings: roster.seatings.filter(
      seats => dates.minute_at(plan.clocks, seats.changeover.day, 0) < now
    ),
  }
}

type StoppageLength = Int where 1 <= it <= 3 * dates.minutes_per_day

// Returns any time at all, and then 00:01 and 04:00 on the dates when people change shifts.
fn times_to_try(story: Story, plan: Plan, at: EventOffset, clock: dates.ClockTime) -> List<Minute> {
  var times: List<Minute> = [dates.minute_at(plan.clocks, plan.period.first + at, clock)]
  for event in story.events {
    for early in [1, 4 * 60] {
      times.push_unique(dates.minute_at(plan.clocks, plan.period.first + event.at, early))
    }
  }

  times
}

test "a shutdown or a breakdown changes nothing that's over by the time that it starts" (
  story: Story,
  at: EventOffset,
  clock: dates.ClockTime,
  length: StoppageLength,
) {
  plan = story.plan()
  roster = build(plan)
  for start in times_to_try(story, plan, at, clock) {
    for kind in StoppageKind.all {
      added = Stoppage { kind, start, end: start + length, reason: "" }
      changed = Plan { ..plan, stoppages: plan.stoppages + [added] }
      expect past_at(plan, build(changed), start) == past_at(plan, roster, start)
    }
  }
}

test "a breakdown takes from nobody a minute that they worked before it" (
  story: Story,
  at: EventOffset,
  clock: dates.ClockTime,
  length: StoppageLength,
) {
  plan = story.plan()
  roster = build(plan)
  for start in times_to_try(story, plan, at, clock) {
    added = Stoppage { kind: :breakdown, start, end: start + length, reason: "" }
    changed = build(Plan { ..plan, stoppages: plan.stoppages + [added] })
    for worker, schedule in roster.workers {
      for duty in schedule.diary.duties.filter(duty => duty.start < start) {
        expect changed.workers[worker].on(duty.day) is :work(kept)
          and (kept.shift, kept.start, kept.end) == (duty.shift, duty.start, min(duty.end, start))
      }
    }
  }
}
