// `status`. The table itself is tested in comparison.tests.
import exec { Script }
import server/scenarios { remove_file, run_command, start_command, wait, write_file }
import ./scenes { apply, prints, resolve, stops, with_scripts, with_staging }

with scenarios

test "status compares the environments that are named, or else all" {
  with_scripts(["1_a"], () => {
    expect run_command("status")
      == stops(2, "there are no journals. To start one, run: runonce init ENVIRONMENT")

    for environment in ["staging", "production"] { _ = run_command("init {environment}") }
    Exec.register("db", Script {})
    _ = apply()
    expect run_command("status") == prints([
      "script        production  staging",
      "1_a           pending     applied",
      "",
      "changes made  0 of 1      1 of 1",
      "state         behind      up to date",
    ])

    expect run_command("status staging").stdout.starts_with("script        staging\n")
    expect run_command("status staging typo").exit_code == 2
  })
}

test "status shows late, removed, changed, edited and half-finished scripts side by side" {
  with_staging(["1_a.sh", "3_c.sh", "4_d.sh", "views.repeat.sh"], () => {
    _ = apply()
    remove_file("scripts/4_d.sh")
    _ = resolve("4_d.sh", "done")
    for file in ["1_a.sh", "2_b.sh", "views.repeat.sh"] {
      write_file("scripts/{file}", "new {file}")
    }

    Exec.register_once("db", Script { code: 1 }, ["scripts/2_b.sh"])
    for command in ["init test", "apply test --run db"] { _ = run_command(command) }
    write_file("scripts/1_a.sh", "1_a.sh")

    expect run_command("status") == prints([
      "script           staging  test",
      "1_a.sh           applied  edited",
      "2_b.sh           late     half-finished",
      "3_c.sh           applied  pending",
      "4_d.sh           removed  -",
      "views.repeat.sh  changed  pending",
      "",
      "changes made     2 of 3   1 of 3",
      "state            behind   blocked",
    ])
  })
}

test "a script is running while its command lives, and half-finished once that's killed" {
  with_staging(["1_a"], () => {
    Exec.register("slow", Script { steps: [:sleep(10s)] })
    process = start_command("apply staging --run slow")
    wait(1s)
    expect run_command("status").stdout.contains("1_a           running\n")

    process.signal(:kill)
    expect process.wait_for_exit(1m) == 137
    expect run_command("status").stdout.contains("1_a           half-finished\n")
  })
}
