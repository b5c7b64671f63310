// One worker's calendar as a printable page, with a grid for each month.
import markup
import ./calendar_words { day_name, remark }
import ./dates { date_of }
import ./limits { Day }
import ./pages
import ./plans { Period, Plan, Worker }
import ./schedules { Schedule }

pub fn render(plan: Plan, worker: Worker, schedule: Schedule) -> Text {
  months = plan.period.months().map(month => month_grid(plan, worker, schedule, month))
  pages.page("{worker.name}: {plan.title}", "{months}")
}

fn month_grid(plan: Plan, worker: Worker, schedule: Schedule, month: Period) -> Html {
  blank: Html = "<td></td>\n"
  var cells = List.filled(date_of(month.first).weekday() - 1, blank)
  for day in month.days() { cells.push(cell(plan, worker, schedule, day)) }
  cells.grow_to(cells.size.round_up(7), blank)

  headings: List<Html> = pages.weekday_names.map(name => "<th>{name}</th>")
  weeks: List<Html> = cells.chunks(7).map(week => "<tr>\n{week}</tr>\n")
  """
    <section>
    <h2>{pages.month_title(month)}: {dates.hours_text(schedule.minutes_in(month))} hours</h2>
    <table class="month">
    <thead><tr>{headings}</tr></thead>
    {weeks}</table>
    </section>

    """
}

fn cell(plan: Plan, worker: Worker, schedule: Schedule, day: Day) -> Html {
  entry = schedule.on(day)
  details: Html = match entry {
    :work(duty) => {
      times = [duty.start, duty.end].map(minute => dates.format(plan.clocks, "%R", minute))
      length = dates.hours_text(duty.end - duty.start)
      role = calendar_words.role(plan, worker, duty)
      "<b>{plan.shifts[duty.shift].name}</b> {times.join("–")}<br>{role}, {length} h{remark(duty)}"
    }
    :absent(absence) if absence is :canceled(_) => "{day_name(absence)}"
    :absent(absence) => "<b>{day_name(absence)}</b>"
    :off => ""
  }

  "<td class=\"{pages.class_of(entry)}\"><div>{date_of(day).day}</div> {details}</td>\n"
}
