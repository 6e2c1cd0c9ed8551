// Runs one script through the user's program.
import exec
import ./history { Event, Step }

// `arguments` come before the script's path.
pub data Runner { program: Setting, arguments: List<Text> }

// Returns the event that says how the step ended.
pub fn Runner.run(self, environment: Str, step: Step, script: Path) -> Event {
  claim result is :finished | :failed(_) | :not_started(_)

  // Only exit code 0 counts. `exec.run` also reports that as a failure if it has lost output, but
  // here it reads none.
  claim if result is :finished {
    any exec.run(_, _, _, _, _, _) returned outcome { outcome.status == :exited(0) }
      or any exec.run(_, _, _, _, _, _) failed error { error.result.status == :exited(0) }
  }

  // "Didn't start" lets the script run again unasked, so it's only for a runner that never ran.
  // And such a runner never blocks the environment.
  claim (result is :not_started(_))
    == (exec.run never returned _
      and any exec.run(_, _, _, _, _, _) failed error { is_refusal_to_start(error.result.status) })

  // The user's program is started once, with their arguments and then this script.
  claim exec.run.calls.size <= 1
  claim before exec.run(command, _, _, _, _, _) {
    any exec.path_argument(path) returned word {
      identical(path, script)
        and identical(command, exec.any_program(@program, @arguments + [word]))
    }
  }

  // The runner shares the terminal, so that it can ask for a password.
  options = exec.Start {
    input: :inherit,
    output: :inherit,
    error: :inherit,
    group: :inherit,
    env: [
      exec.Variable { name: "RUNONCE_ENVIRONMENT", value: environment },
      exec.Variable { name: "RUNONCE_ACTION", value: step.action() },
    ],
  }

  command = exec.any_program(@program, @arguments + [exec.path_argument(script)])
  outcome = exec.run(command, options) catch e { e.result }
  ending_of(outcome.status)
}

// These are the reasons that std/exec gives for a program that can't have run.
spec fn is_refusal_to_start(status: exec.ExitStatus) -> Bool {
  status is :not_runnable
    | :failed(:missing | :denied | :not_folder | :invalid | :too_large | :unsupported)
}

// Only a runner that certainly never started leaves the script pending.
fn ending_of(status: exec.ExitStatus) -> Event {
  match status {
    :exited(0) => :finished
    :exited(code) => :failed("exit code {code}")
    :killed(signal) => :failed("killed by signal {signal}")
    :not_runnable => :not_started("the runner isn't a program")
    :failed(:missing | :not_folder) => :not_started("the runner wasn't found")
    :failed(:denied) => :not_started("the runner may not be run")
    :failed(:invalid | :too_large | :unsupported) =>
      :not_started("the system can't use the runner's path or arguments")
    :failed(reason) => :failed("{reason}")
    :timed_out | :needs_terminal | :too_large | :canceled => :failed("it was stopped")
  }
}
