// Plans and helpers that several modules' tests share.
import ./plan_reader
import ./plans { Plan }
import ./schedules { Schedule }

// A factory with no dates. March 1, 2027 is a Monday, and its clocks go forward on March 28.
pub const factory = """
  zone Europe/Berlin
  limit rest 11h
  limit shifts 5
  shift E 06:00-14:00 Early
  shift L 14:00-22:00 Late
  night N 22:00-06:00 Night
  pattern two
  row E E E E E - -
  row L L L L L - -
  pattern three
  row E E E E E - -
  row N N N N N - -
  row L L L L L - -
  pattern earlies
  row E E E E E - -
  pattern weekend-nights
  row - - N N N N N
  crew A: Ann, Al
  crew B: Bo, Bea
  crew C: Cy
  """

pub fn factory_with(lines: [Str]) -> Plan { plan_reader.read_plan("{factory}\n{lines.join("\n")}") }

// Shows each date of the period as a shift's code, b for bridging, x for a shutdown or - for off.
pub fn strip(plan: Plan, schedule: Schedule) -> Text {
  var codes = ""
  for day in plan.period.first..=plan.period.last {
    codes.add(match schedule.on(day) {
      :work(duty) => plan.shifts[duty.shift].code
      :absent(:bridging(_)) => "b"
      :absent(:shut_down) => "x"
      :off => "-"
    })
  }

  codes
}
