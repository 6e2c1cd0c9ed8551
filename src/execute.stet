// Carries out a plan, one step at a time, and keeps the journal ahead of the runner.
import io
import printf
import sockets
import unix
import ./folder
import ./history { History, Step }
import ./journal { Journal }
import ./runner { Runner }

// Why a run ended before its plan did.
pub type Halt =
  | script_failed(step: Step, reason: Text)
  | not_started(step: Step, reason: Text)
  | changed(step: Step)
  | interrupted(unix.SignalKind)

pub fn Halt.message(self) -> Text {
  match self {
    :script_failed(step, reason) => "{step.source().file} failed ({reason}), and is half-finished"
    :not_started(step, reason) => "{step.source().file} didn't start: {reason}"
    :changed(step) => "{step.source().file} changed during this run, so it wasn't started"
    :interrupted(_) => "interrupted between two scripts"
  }
}

pub fn run_all(edit log: Journal, steps: [Step], script_folder: Path, program: Runner) {
  // The steps run in order, each once, and only after the one before has finished.
  claim before Runner.run(runner, _, step, _) {
    identical(runner, program) and steps.get(Runner.run.calls.size) == step
  }

  claim before Runner.run(_, _, _, _) {
    run_step never failed and every Runner.run returned ending { ending is :finished }
  }

  claim before run_step(_, _, from, _) { identical(from, script_folder) }

  // It only succeeds once every step has finished.
  claim if succeeds {
    Runner.run.calls.size == steps.size and every Runner.run returned ending { ending is :finished }
  }

  // Each undo takes the latest script out of the history, and without steps nothing is recorded.
  claim if succeeds and every step in steps { step is :undo(_, _) } {
    has_undone(log.past, old log.past, steps.size)
  }

  claim if steps.is_empty() { Journal.record never called }

  // A signal waits for the current script, since cutting that off would leave it half-finished.
  // Ctrl-C reaches the runner too, which can decide for itself.
  sockets.receive_signals([:int, :term, :hup], signals => {
    for step in steps {
      if signals.next(wait: 0s) is some(signal) { fail Halt.interrupted(signal) }
      run_step(edit log, step, script_folder, program)
    }
  })
}

spec fn has_undone(past: History, before: History, count: Int) -> Bool {
  count <= before.applied.size and past.applied == before.applied[..before.applied.size - count]
}

fn run_step(edit log: Journal, step: Step, script_folder: Path, program: Runner) {
  // The journal knows of a script before it starts, and then gets only the runner's own answer.
  claim before Runner.run(_, _, running, _) {
    last Journal.record(_, event) returned _ and event == :started(running)
  }

  // The runner gets the step's own file, which has just been read and has the planned checksum.
  claim before Runner.run(_, _, _, script) {
    identical(script, path_of(script_folder, step)) and any io.read(path, _) returned text {
      identical(path, script) and folder.checksum_of(text) == step.source().checksum
    }
  }

  claim before Runner.run(_, environment, _, _) { environment == old log.environment }

  claim before Journal.record(_, event) {
    event == :started(step) or last Runner.run returned ending and ending == event
  }

  claim before Runner.run(runner, _, running, _) { identical(runner, program) and running == step }
  claim Runner.run.calls.size <= 1
  claim if succeeds { Runner.run returned :finished }
  claim after Runner.run returned ending { Journal.record(event: ending) called }
  claim if succeeds { Journal.record never failed }
  claim if succeeds and step is :undo(_, _) { has_undone(log.past, old log.past, 1) }

  // Earlier steps may have taken hours, and the journal has to describe the text that runs.
  script = path_of(script_folder, step)
  if folder.checksum_of(io.read(script)) != step.source().checksum { fail Halt.changed(step) }

  // This comes before the record, so that a closed pipe stops the run between two scripts.
  io.write_stdout("{printf.replace_control_chars(step.text())}\n")

  log.record(:started(step))
  ending = program.run(log.environment, step, script)
  log.record(ending)
  if ending is :failed(reason) { fail Halt.script_failed(step, reason) }
  if ending is :not_started(reason) { fail Halt.not_started(step, reason) }
}

fn path_of(script_folder: Path, step: Step) -> Path { "{script_folder}/{step.source().file}" }
