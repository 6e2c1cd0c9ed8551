// The command line, and the exit code for each failure.
import cli
import io
import system
import ./commands
import ./folder

// Applies a folder's change scripts once in each environment.
data Options {
  scripts: cli.File?,  // the folder of scripts (default: scripts)
  command: Command,
}

type Command =
  | list  // check the script folder, and list its scripts

Options is cli.Cli { scripts as "--scripts FOLDER", command as "COMMAND" }

const bad_input: u8 = 2

fn run(options: Options) {
  scripts: Path = options.scripts?.path() else "scripts"
  match options.command {
    :list => commands.list(scripts)
  }
}

fn report(exit_code: u8, message: Str) -> u8 {
  io.report(exit_code, "runonce: {system.unquoted_line(message)}")
}

fn main() -> u8 {
  options = cli.read<Options>("runonce") catch e { return cli.report(e) }
  run(options) catch failure {
    return match failure {
      folder.Invalid(e) => report(bad_input, e.message())
      io.Error(e) => report(bad_input, e.unquoted())
    }
  }

  0
}
