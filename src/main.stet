// The command line, and the exit code for each failure.
import cli
import io
import system
import ./commands
import ./execute
import ./folder
import ./history { Environment }
import ./journal
import ./names { Number }
import ./plan
import ./refusal { Refusal }
import ./resolution { Verdict }
import ./runner { Runner }
import ./undoing

// No other code starts a script, so what's claimed of `run_step` holds for every command.
claim never uses programs except [Runner.run]
claim never uses Runner.run except [execute.run_step]
claim never uses execute.run_step except [execute.run_all]
claim never uses execute.run_all except [commands.apply, commands.undo]

// Nor does any other code add an event to a journal.
claim never uses journal.Journal.record except [execute.run_step, commands.resolve, commands.follow]

claim never uses files except [
  files.read,
  journal.create,
  journal.load,
  journal.open,
  journal.Journal.record,
  Runner.run,
]

// Applies a folder's change scripts once in each environment.
data Options {
  scripts: cli.File?,   // the folder of scripts (default: scripts)
  journals: cli.File?,  // the folder of journals (default: journals)
  command: Command,
}

type Command =
  | list  // check the script folder, and list its scripts
  | init(environment: Environment)  // start a journal for a new environment
  | status(environments: List<Environment>)  // compare these environments, or all
  | plan(environment: Environment, PlanOptions)  // show what apply would run
  | apply(environment: Environment, ApplyOptions)  // run what remains
  | plan_undo(environment: Environment, PlanUndoOptions)  // show what undo would run
  | undo(environment: Environment, UndoOptions)  // undo the latest scripts, by --count or --to
  | resolve(environment: Environment, file: Text, ResolveOptions)  // settle a blocking script
  | follow(environment: Environment, leader: Environment)  // run only what the leader has tried
  | unfollow(environment: Environment)  // stop following a leader
  | history(environment: Environment)  // show all that has happened, in order

data PlanOptions {
  to: Number?,       // stop after this change
  allow_late: Bool,  // include scripts numbered below one that was already applied
  ahead: Bool,       // ignore the leader this once
}

// What's left of the command line once the environment and the options are taken out. That includes
// unknown options, so that the first stray word is the one that's named.
type Word =
  | dashes
  | word(cli.AnyText)  // for the runner; any other word is refused

data ApplyOptions {
  words: List<Word>,
  run: cli.Setting?,  // run each script as PROGRAM ARGUMENTS... SCRIPT (required)
  to: Number?,        // stop after this change
  allow_late: Bool,   // include scripts numbered below one that was already applied
  ahead: Bool,        // ignore the leader this once
}

type Count = Size where it > 0

data PlanUndoOptions {
  count: Count?,  // how many scripts to undo, 1 by default
  to: Number?,    // undo every script above this change, in place of --count
}

data UndoOptions {
  words: List<Word>,
  run: cli.Setting?,  // run each undo script as PROGRAM ARGUMENTS... SCRIPT (required)
  count: Count?,      // how many scripts to undo, 1 by default
  to: Number?,        // undo every script above this change, in place of --count
}

data ResolveOptions {
  verdict: Verdict,  // whether the environment has all that the file does, or none of it
}

Options is cli.Cli {
  scripts as "--scripts FOLDER", journals as "--journals FOLDER", command as "COMMAND"
}

Word is cli.Cli { dashes as "--", word as "RUNNER_WORDS" }
PlanOptions is cli.Cli { to as "--to NUMBER" }
ApplyOptions is cli.Cli { run as "--run PROGRAM", to as "--to NUMBER" }
PlanUndoOptions is cli.Cli { to as "--to NUMBER" }
UndoOptions is cli.Cli { run as "--run PROGRAM", to as "--to NUMBER" }
ResolveOptions is cli.Cli { verdict as "--as" }

const refused: u8 = 1
const bad_input: u8 = 2
const script_failed: u8 = 3

fn scope_of(to: Number?, allows_late: Bool) -> plan.Scope {
  plan.Scope { last: to else Int.max_value(), allows_late }
}

fn depth_of(count: Count?, to: Number?) -> undoing.Depth {
  last = to else return :count(count else 1)
  if count is not none {
    fail cli.invalid("runonce", "--to and --count can't be used together")
  }

  :to(last)
}

// A stray word is reported before a missing `--run`, since it may be that option mistyped.
fn runner_of(program: Setting?, words: [Word]) -> Runner {
  if words.first() is some(:word(stray)) {
    fail cli.invalid("runonce", "unexpected {stray.text()}: the runner's arguments go after --")
  }

  arguments = words.filter_map(each => match each {
    :dashes => none
    :word(argument) => argument.text()
  })

  Runner { program: program else fail cli.invalid("runonce", "--run is needed"), arguments }
}

fn run(options: Options) {
  scripts: Path = options.scripts?.path() else "scripts"
  journals: Path = options.journals?.path() else "journals"
  match options.command {
    :list => commands.list(scripts)
    :init(environment) => commands.init(journals, environment)
    :status(environments) => commands.show_status(scripts, journals, environments)
    :plan(environment, given) => {
      scope = scope_of(given.to, given.allow_late)
      commands.show_plan(scripts, journals, environment, scope, given.ahead)
    }
    :apply(environment, given) => {
      runner = runner_of(given.run?.setting(), given.words)
      scope = scope_of(given.to, given.allow_late)
      commands.apply(scripts, journals, environment, scope, given.ahead, runner)
    }
    :plan_undo(environment, given) =>
      commands.show_undo(scripts, journals, environment, depth_of(given.count, given.to))
    :undo(environment, given) => {
      depth = depth_of(given.count, given.to)
      runner = runner_of(given.run?.setting(), given.words)
      commands.undo(scripts, journals, environment, depth, runner)
    }
    :resolve(environment, file, given) =>
      commands.resolve(scripts, journals, environment, file, given.verdict)
    :follow(environment, leader) => {
      if leader == environment {
        fail cli.invalid("runonce", "an environment can't follow itself")
      }

      commands.follow(journals, environment, leader)
    }
    :unfollow(environment) => commands.follow(journals, environment, none)
    :history(environment) => commands.show_history(journals, environment)
  }
}

fn report(exit_code: u8, lines: [Text]) -> u8 {
  for line in lines { Log.line("runonce: {system.unquoted_line(line)}") }
  exit_code
}

fn exit_code_for(halt: execute.Halt) -> u8 {
  match halt {
    :script_failed(_, _) => script_failed
    :not_started(_, _) => bad_input
    :changed(_) => refused
    :interrupted(signal) => signal.exit_code()
  }
}

// std/cli can't put `--` in a usage line, so a name of the same width holds its place.
fn with_dashes(usage: Str) -> Text { usage.replace("RUNNER_WORDS", "-- ARGUMENTS") }

fn report_usage(e: cli.Error) -> u8 {
  if e.reason is :help {
    for line in e.help { Console.print(with_dashes("{line}")) }
    return 0
  }

  report(bad_input, [with_dashes("{e} (see --help)")])
}

fn main() -> u8 {
  options = cli.read<Options>("runonce", prints_help: false) catch e { return report_usage(e) }
  run(options) catch failure {
    return match failure {
      cli.Error(e) => report_usage(e)
      Refusal(e) => report(refused, e.lines())
      execute.Halt(e) => report(exit_code_for(e), [e.message()])
      resolution.Unresolvable(e) => report(refused, [e.message()])
      folder.Invalid(e) => report(bad_input, [e.message()])
      journal.Unusable(e) => report(bad_input, [e.message()])
      io.Error(e) => report(bad_input, [e.unquoted()])
    }
  }

  0
}
