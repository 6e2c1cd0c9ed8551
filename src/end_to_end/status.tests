// `status`. The table itself is tested in comparison.tests.
import exec { Script }
import server/scenarios { run_command, start_command, wait }
import ./scenes { apply, prints, stops, with_scripts, with_staging }

with scenarios

test "status compares the environments that are named, or else all" {
  with_scripts(["1_a"], () => {
    expect run_command("status")
      == stops(2, "there are no journals. To start one, run: runonce init ENVIRONMENT")

    for environment in ["staging", "production"] { _ = run_command("init {environment}") }
    Exec.register("db", Script {})
    _ = apply()
    expect run_command("status") == prints([
      "script        production  staging",
      "1_a           pending     applied",
      "",
      "changes made  0 of 1      1 of 1",
      "state         behind      up to date",
    ])

    expect run_command("status staging").stdout.starts_with("script        staging\n")
    expect run_command("status staging typo").exit_code == 2
  })
}

test "a script is running while its command lives, and half-finished once that's killed" {
  with_staging(["1_a"], () => {
    Exec.register("slow", Script { steps: [:sleep(10s)] })
    process = start_command("apply staging --run slow")
    wait(1s)
    expect run_command("status").stdout.contains("1_a           running\n")

    process.signal(:kill)
    expect process.wait_for_exit(1m) == 137
    expect run_command("status").stdout.contains("1_a           half-finished\n")
  })
}
