// shiftcal PLAN [FOLDER]
//
// Reads a plan, works out the roster, writes it to the folder and prints what was decided.
import cli
import io
import system
import ./documents
import ./output_folder
import ./plan_reader
import ./plans { Plan }
import ./rosters { Roster }
import ./statements { Mistake }
import ./summary

// Expands crews' rotation patterns into a roster that keeps the limits on work and rest.
data Options {
  plan: cli.File,     // the patterns, crews, changeovers, shutdowns and limits
  folder: cli.File?,  // where to write; without it, only the summary is printed
}

Options is cli.Cli { plan as "PLAN", folder as "FOLDER" }

const exit_mistake = 1
const exit_unreadable = 2
const exit_unwritten = 3

fn main() -> u8 {
  options = cli.read<Options>("shiftcal") catch e { return cli.report(e) }
  text = io.read_text(options.plan.path()) catch e { return report(exit_unreadable, "{e}") }
  plan = plan_reader.read_plan(text) catch e { return report(exit_mistake, describe(e)) }
  roster = rosters.build(plan)
  if options.folder is some(folder) {
    write_documents(folder.path(), plan, roster) catch e {
      return report(exit_unwritten, match e {
        output_folder.ForeignFile(file) =>
          "{file.name} isn't from an earlier run, so nothing was replaced"
        io.Error(cause) => "the folder may be incomplete: {cause}"
      })
    }
  }

  io.with_stdout(add => add(summary.text(plan, roster))) catch e {
    return report(exit_unwritten, "the summary is incomplete: {e}")
  }

  0
}

fn write_documents(folder: Path, plan: Plan, roster: Roster) {
  now = Clock.now()
  wanted = documents.all(plan)
  names = wanted.map(document => document.file_name(plan))
  output_folder.replace_files(folder, names, index => wanted[index].render(plan, roster, now))
}

fn describe(mistake: Mistake) -> Text {
  line = mistake.line else return "the plan is incomplete: {mistake.message}"
  "line {line}: {mistake.message}"
}

fn report(exit_code: u8, message: Str) -> u8 {
  io.report(exit_code, "shiftcal: {system.unquoted_line(message)}")
}
