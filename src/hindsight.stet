// A later stoppage doesn't change the past.
//
// Each run works out the whole plan again, and by then it knows of every stoppage. A diary has
// shifts as they turned out, so it shows the rest that a stoppage gave even to a decision that came
// before that stoppage. With such hindsight, a shutdown at 05:00 that cancels the night would give
// someone back a shift from 01:00 to 04:00, though they were on the night at the time.
//
// So a schedule remembers what stoppages took from it, and `fatigue_at` puts that back:
// - A shift that's cut short, or whose overtime is, keeps its planned end in its Duty.
// - A canceled shift never gets into the diary, so it's kept as `last_canceled`. That's only if
//   they would have worked it: it was going ahead, the limits allowed it and they weren't away.
//
// Three decisions can be over before such a stoppage starts, and each is judged as things stood:
// - a bridging day, in the last minute of its shift, by `is_inside_canceled_shift`
// - cover, in the last minute of the shift that it replaces, by `breach_before_stoppage`
// - a changeover's entries, at 00:00 on its date, by `seating.choose`
part of schedules

// A shift that's canceled by the stoppage that starts at `at`.
pub data Cancellation { duty: Duty, at: Minute, was_going_ahead: Bool }
  where at < duty.end, duty.overtime == 0

// Returns the cancellation of a crew's shift. It wasn't going ahead if the crew has no workers or
// would have had a bridging day. Its workers have to be told, as their own diaries may not show it.
pub fn Schedule.cancellation(self, duty: Duty, at: Minute, has_workers: Bool) -> Cancellation {
  Cancellation { duty, at, was_going_ahead: has_workers and @diary.breach(duty) is none }
}

// Until the shift was canceled, a worker with an overtime line was expected to stay on after it.
// `fatigue_at` has to count that too, so `attendance.offered` adds it to their copy.
pub fn Cancellation.with_overtime(self, asked: Overtime) -> Cancellation {
  Cancellation { ..self, duty: Duty { ..@duty, overtime_asked: asked } }
}

// Records a canceled shift, and remembers it if they would otherwise have worked it.
pub fn Schedule.cancel(edit self, canceled: Cancellation) {
  proved require if @is_for_crew { canceled.duty.overtime_asked == 0 }

  claim @fills(old self, canceled.duty.day)
  claim @entry(canceled.duty.day) == :absent(:canceled(canceled))

  @excuse(:canceled(canceled))
  if canceled.was_going_ahead and @diary.breach(canceled.duty) is none { @last_canceled = canceled }
}

// Returns their fatigue as it looked at `now`, when nobody knew of a later stoppage.
pub fn Schedule.fatigue_at(self, now: Minute) -> Fatigue {
  fatigue = if @last_canceled is some(canceled) and now < canceled.at {
    @diary.fatigue.after(@diary.limits, canceled.duty)
  } else {
    @diary.fatigue
  }

  Fatigue { ..fatigue, last: fatigue.last.map(duty => as_known_at(duty, now)) }
}

// A shift that isn't over at `now` is still expected to run to its usual end, and then for all the
// overtime that was asked for.
fn as_known_at(duty: Duty, now: Minute) -> Duty {
  if duty.end <= now { return duty }
  usual_end = duty.uncut_end else (duty.end - duty.overtime)
  asked = duty.overtime_asked
  Duty { ..duty, end: usual_end + asked, uncut_end: none, overtime: asked }
}

// Whether `duty` is over before an earlier shift is canceled, so that they were on that one at the
// time. This is all that `fatigue_at` would add for a shift's own last minute: one that was cut
// short after that is in the diary, where it already overlaps `duty`.
fn Schedule.is_inside_canceled_shift(self, duty: Duty) -> Bool {
  @last_canceled is some(canceled) and duty.end <= canceled.at
}

// Returns the limit that `cover` would have broken when the crew's shift on its date was ending.
// The cover may come hours after that shift. A stoppage in between mustn't make room for it, or it
// would take the place of a shift or a bridging day that's already over.
fn Schedule.breach_before_stoppage(self, cover: Duty, of_crew: Entry) -> Breach? {
  :work(own) | :absent(:bridging(Bridge { missed: own, .. })) = of_crew else return none
  last_minute = (own.uncut_end else own.end) - 1
  @fatigue_at(last_minute).breach(@diary.limits, cover)
}
