// `history`.
import exec { Script }
import server/scenarios { read_file, run_command, write_file }
import ./scenes { applied_lines, apply, prints, resolve, staging_journal, with_staging }

with scenarios

test "history prints each whole line of the journal with its time, and not a torn one" {
  with_staging(["1_a.sh", "2_b.sh"], () => {
    Exec.register_once("db", Script { code: 1 }, ["scripts/2_b.sh"])
    _ = apply()
    _ = resolve("2_b.sh", "not-done")
    write_file("scripts/1_a.sh", "edited")
    _ = resolve("1_a.sh", "done")
    for command in ["init dev", "follow staging dev", "unfollow staging"] {
      _ = run_command(command)
    }

    // Each line gets the same time, in place of the simulated clock's.
    written = read_file(staging_journal) else panic("init made it")
    lines = written.lines().map(line => `{"at":"2027-01-06T00:00:00Z",` + (line.cut(',').1 else ""))
    write_file(staging_journal, lines.join("\n") + "\n" + applied_lines("2_b.sh", 2, "")[..90])
    expect run_command("history staging") == prints([
      "2027-01-06T00:00:00.000Z  created",
      "2027-01-06T00:00:00.000Z  apply 1_a.sh",
      "2027-01-06T00:00:00.000Z    finished",
      "2027-01-06T00:00:00.000Z  apply 2_b.sh",
      "2027-01-06T00:00:00.000Z    failed: exit code 1",
      "2027-01-06T00:00:00.000Z    resolved as not done",
      "2027-01-06T00:00:00.000Z  accepted the edit of 1_a.sh",
      "2027-01-06T00:00:00.000Z  staging follows dev",
      "2027-01-06T00:00:00.000Z  staging follows nothing",
    ])
  })
}
