// Helpers for the tests that run the real main on a simulated machine. Those in this folder go by
// command, and those of the command line itself are in main.tests.
import exec { Script }
import server/scenarios { CommandResult, run_command, write_file }
import ../folder
import ../main as runonce

with scenarios

pub const staging_journal = "journals/staging.journal"

// The machine starts with these scripts, each of which holds its own name.
pub fn with_scripts(files: [Str], scene: fn()) {
  scenarios.run(runonce.main, autostart: false, () => {
    for file in files { write_file("scripts/{file}", file) }
    scene()
  })
}

// The same, with an environment named staging, and a runner named db that always succeeds.
pub fn with_staging(files: [Str], scene: fn()) {
  with_scripts(files, () => {
    Exec.register("db", Script {})
    expect run_command("init staging").exit_code == 0
    scene()
  })
}

// The same as `with_staging`, and production follows staging.
pub fn with_follower(files: [Str], scene: fn()) {
  with_staging(files, () => {
    expect run_command("init production").exit_code == 0
    expect run_command("follow production staging") == prints(["production follows staging"])
    scene()
  })
}

pub fn apply(options: Str = "") -> CommandResult { run_command("apply staging --run db {options}") }

pub fn undo(options: Str = "") -> CommandResult { run_command("undo staging --run db {options}") }

pub fn resolve(file: Str, verdict: Str) -> CommandResult {
  run_command("resolve staging {file} --as {verdict}")
}

pub fn apply_production(options: Str = "") -> CommandResult {
  run_command("apply production --run db {options}")
}

// What `plan` and `apply` both answer for a follower.
pub fn plan_or_apply(options: Str = "") -> CommandResult {
  run_command("{each("plan production", "apply production --run db")} {options}")
}

// The scripts that a runner has been started for, in order.
pub fn ran() -> List<Text> {
  Exec.calls.map(words => words[words.size - 1].trim_prefix("scripts/"))
}

pub fn history_of(environment: Str) -> List<Text> {
  run_command("history {environment}").stdout.lines().map(line => line.cut(' ').1?.trim() else "")
}

pub fn prints(lines: [Str]) -> CommandResult {
  CommandResult { stdout: lines.map(line => "{line}\n").join("") }
}

pub fn stops(exit_code: Int, message: Str) -> CommandResult {
  CommandResult { exit_code, stderr: "runonce: {message}\n" }
}

pub fn blocked(message: Str) -> CommandResult {
  hint = "check the environment, and then run: runonce resolve ENVIRONMENT FILE --as done|not-done"
  stops(1, "{message}\nrunonce: {hint}")
}

// The lines that the first release wrote for a script that it applied.
pub fn applied_lines(file: Str, number: Int, text: Str) -> Text {
  at = `{"at":"2027-01-06T00:00:00Z","event":`
  source = `{"file":"` + file + `","checksum":"` + folder.checksum_of(text) + `"}`
  at
    + `{"started":{"apply":{"source":`
    + source
    + `,"numbers":[`
    + "{number}]}}}}\n"
    + at
    + `"finished"}`
    + "\n"
}
