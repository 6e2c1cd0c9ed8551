// The command line, and the exit code for each failure.
import cli
import io
import system
import ./commands
import ./folder
import ./journal { Environment }
import ./names { Number }
import ./plan

// Applies a folder's change scripts once in each environment.
data Options {
  scripts: cli.File?,   // the folder of scripts (default: scripts)
  journals: cli.File?,  // the folder of journals (default: journals)
  command: Command,
}

type Command =
  | list                                  // check the script folder, and list its scripts
  | init(environment: Environment)        // start a journal for a new environment
  | plan(environment: Environment, Plan)  // show what apply would run
  | history(environment: Environment)     // show all that has happened, in order

data Plan {
  to: Number?,  // stop after this change
}

Options is cli.Cli {
  scripts as "--scripts FOLDER", journals as "--journals FOLDER", command as "COMMAND"
}

Plan is cli.Cli { to as "--to NUMBER" }

const refused: u8 = 1
const bad_input: u8 = 2

fn run(options: Options) {
  scripts: Path = options.scripts?.path() else "scripts"
  journals: Path = options.journals?.path() else "journals"
  match options.command {
    :list => commands.list(scripts)
    :init(environment) => commands.init(journals, environment)
    :plan(environment, given) =>
      commands.show_plan(scripts, journals, environment, given.to else Int.max_value())
    :history(environment) => commands.show_history(journals, environment)
  }
}

fn report(exit_code: u8, lines: [Text]) -> u8 {
  for line in lines { Log.line("runonce: {system.unquoted_line(line)}") }
  exit_code
}

fn main() -> u8 {
  options = cli.read<Options>("runonce") catch e { return cli.report(e) }
  run(options) catch failure {
    return match failure {
      plan.Refusal(e) => report(refused, e.lines())
      folder.Invalid(e) => report(bad_input, [e.message()])
      journal.Unusable(e) => report(bad_input, [e.message()])
      io.Error(e) => report(bad_input, [e.unquoted()])
    }
  }

  0
}
