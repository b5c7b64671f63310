// shiftcal PLAN [FOLDER]
// shiftcal PLAN --who CODE --on DATE
//
// Reads a plan, works out the roster, writes it to the folder and prints what was decided. With
// --who, it only prints who is free to cover a shift.
import cli
import io
import system
import ./availability
import ./dates
import ./documents
import ./output_folder
import ./plan_reader
import ./plans { Plan }
import ./rosters { Roster }
import ./statements { Mistake, without_invisibles }
import ./summary

// Expands crews' rotation patterns into a roster that keeps the limits on work and rest.
data Options {
  plan: cli.File,     // the patterns, crews, changeovers, shutdowns and limits
  folder: cli.File?,  // where to write; without it, only the summary is printed
  who: Text?,         // only print who is free to cover the shift with this code
  on: Text?,          // the date of that shift
}
  where (who is none) == (on is none), "--who and --on go together",
    who is none or folder is none, "--who writes no files, so it takes no folder"

Options is cli.Cli {
  plan as "PLAN", folder as "FOLDER", who as "--who CODE", on as "--on DATE"
}

const exit_mistake = 1
const exit_unreadable = 2
const exit_wrong_command = 2
const exit_unwritten = 3

fn main() -> u8 {
  options = cli.read<Options>("shiftcal") catch e { return cli.report(e) }
  text = io.read_text(options.plan.path()) catch e { return report(exit_unreadable, "{e}") }
  plan = plan_reader.read_plan(text) catch e { return report(exit_mistake, describe(e)) }
  if (options.who, options.on) is (some(code), some(date)) {
    return print_free(plan, without_invisibles(code), without_invisibles(date))
  }

  roster = rosters.build(plan)
  if options.folder is some(folder) {
    write_documents(folder.path(), plan, roster) catch e {
      return report(exit_unwritten, match e {
        output_folder.ForeignFile(file) =>
          "{file.name} isn't from an earlier run, so nothing was replaced"
        io.Error(cause) => "the folder may be incomplete: {cause}"
      })
    }
  }

  io.with_stdout(add => add(summary.text(plan, roster))) catch e {
    return report(exit_unwritten, "the summary is incomplete: {e}")
  }

  0
}

fn print_free(plan: Plan, code: Str, date: Str) -> u8 {
  shift = plan.shifts.find_where(each => each.code == code)
    else return report(exit_wrong_command, "--who: the plan has no shift {code}")
  day = dates.parse_day(date)
    else return report(exit_wrong_command, "--on: '{date}' isn't a date such as 2027-03-01")
  if not plan.period.has(day) {
    return report(exit_wrong_command, "--on: {date} is outside the plan's period")
  }

  io.with_stdout(add => add(availability.text(plan, shift, day))) catch e {
    return report(exit_unwritten, "the list is incomplete: {e}")
  }

  0
}

fn write_documents(folder: Path, plan: Plan, roster: Roster) {
  now = Clock.now()
  wanted = documents.all(plan)
  names = wanted.map(document => document.file_name(plan))
  output_folder.replace_files(folder, names, index => wanted[index].render(plan, roster, now))
}

fn describe(mistake: Mistake) -> Text {
  line = mistake.line else return "the plan is incomplete: {mistake.message}"
  "line {line}: {mistake.message}"
}

fn report(exit_code: u8, message: Str) -> u8 {
  io.report(exit_code, "shiftcal: {system.unquoted_line(message)}")
}
