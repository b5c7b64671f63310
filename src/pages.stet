// What the printable pages have in common.
import markup
import time
import ./dates { date_of }
import ./plans { Period }
import ./schedules { Entry }

const style: Html = embed "style.html"

// style.html has this many colors for shifts that aren't nights.
const shift_colors = 5

pub const weekday_names: [Str; 7] = ["Mo", "Tu", "We", "Th", "Fr", "Sa", "Su"]

pub fn page(title: Str, body: Html) -> Text {
  html: Html = """
    <!doctype html>
    <html lang="en">
    <meta charset="utf-8">
    <meta name="viewport" content="width=device-width, initial-scale=1">
    <title>{title}</title>
    {style}<h1>{title}</h1>
    {body}</html>

    """
  html.into_text()
}

pub fn month_title(month: Period) -> Text {
  date = date_of(month.first)
  "{time.month_names[date.month - 1]} {date.year}"
}

pub fn class_of(entry: Entry) -> Text {
  match entry {
    :work(duty) => shift_class(duty.shift, duty.is_night)
    :absent(:bridging(_)) => "bridge"
    :absent(:canceled(_)) => "shut"
    :absent(:away(_, _)) => "away"  // the same for both kinds, or a chart's source would tell
    :off => "off"
  }
}

pub fn shift_class(shift: Size, is_night: Bool) -> Text {
  if is_night { "night" } else { "shift{shift % shift_colors}" }
}
