// The tests of the command line. Those of each command are in end_to_end/.
import server/scenarios { CommandResult, read_file, run_command }
import ./end_to_end/scenes {
  apply, prints, ran, staging_journal, stops, with_scripts, with_staging,
}

with scenarios

fn refuses_word(word: Str) -> CommandResult {
  stops(2, "unexpected {word}: the runner's arguments go after -- (see --help)")
}

// One thing that a person may type, and its words. Only some are options of `apply` and `undo`.
table Typed | text: Str             | words: [Str]               | is_option: Bool {
  runner    | "--run db"            | ["--run", "db"]            | true
  joined    | "--scripts=scripts"   | ["--scripts=scripts"]      | true
  apart     | "--journals journals" | ["--journals", "journals"] | true
  again     | "staging"             | ["staging"]                | false
  number    | "1"                   | ["1"]                      | false
  negative  | "-1"                  | ["-1"]                     | false
  dash      | "-"                   | ["-"]                      | false
  letters   | "-eu"                 | ["-eu"]                    | false
  mistyped  | "--too 1"             | ["--too", "1"]             | false
}

fn command_line(parts: [Typed]) -> Text { parts.map(part => " {part.text}").join("") }

test "the help shows where the runner's arguments go" {
  with_scripts([], () => {
    command = each("apply", "undo")
    expect run_command("--help").stdout.contains("  {command} ENVIRONMENT [-- ARGUMENTS...]  ")

    expect run_command("{command} --run db") == stops(
      2,
      "too few arguments for ENVIRONMENT [-- ARGUMENTS...]: expected at least 1 (see --help)",
    )

    outcome = run_command("{command} --help")
    expect outcome.exit_code == 0
    expect outcome.stdout.starts_with(
      "usage: runonce {command} [options] ENVIRONMENT [-- ARGUMENTS...]\n"
    )
  })
}

test "the help shows --to for undoing" {
  with_scripts([], () => {
    expect run_command("{each("undo", "plan-undo")} --help").stdout
      .contains("  --to NUMBER        undo every script above this change")
  })
}

test "a runner has to be named" {
  with_staging(["1_a"], () => {
    expect run_command(each("apply staging", "undo staging -- --run db"))
      == stops(2, "--run is needed (see --help)")
    expect run_command("apply staging --rnu db") == refuses_word("--rnu")
  })
}

test "a stray word is refused, and never reaches the runner" {
  with_staging(["1_a", "1_a.undo", "2_b"], () => {
    _ = apply("--to 1")
    _ = run_command("init production")
    journal_before = read_file(staging_journal)
    (command, word) = each(
      ("apply staging production --run db", "production"),
      ("apply staging 1 --run db", "1"),
      ("undo staging 3 --run db -- -q", "3"),
      ("undo staging 3", "3"),
    )

    expect run_command(command) == refuses_word(word)
    expect ran() == ["1_a"] and read_file(staging_journal) == journal_before
  })
}

test "an environment that looks like an option can follow --" {
  with_staging(["1_a"], () => {
    _ = run_command("init -- -x")
    expect run_command("apply --run db -- -x -q") == prints(["apply 1_a"])
    expect Exec.calls == [["db", "-q", "scripts/1_a"]]
  })
}

test "the runner gets just what follows --, and any other word is refused" (
  before: List<Typed>,
  groups: List<List<Typed>>,  // Each of these follows a -- of its own.
) {
  with_staging(["1_a", "1_a.undo", "2_b"], () => {
    _ = apply("--to 1")
    journal_before = read_file(staging_journal)
    (start, script) = each(
      ("apply --to 2 staging", "2_b"),
      ("undo staging --count 1", "1_a.undo"),
      ("undo --to 0 staging", "1_a.undo"),
    )

    given = each(before, before.filter(part => part.is_option)) + [:runner]
    after = groups.map(group => " --{command_line(group)}").join("")
    outcome = run_command("{start}{command_line(given)}{after}")

    if given.first_where(part => not part.is_option) is some(stray) {
      expect outcome == refuses_word(stray.words[0])
      expect ran() == ["1_a"] and read_file(staging_journal) == journal_before
    } else {
      words = groups.map(group => group.flat_map(part => part.words.map(word => "{word}")))
      expect outcome.exit_code == 0
      expect Exec.calls[1..] == [["db"] + words.join(["--"]) + ["scripts/{script}"]]
    }
  })
}
