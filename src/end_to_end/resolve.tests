// `resolve`, for half-finished and edited scripts.
import exec { Script }
import server/scenarios { CommandResult, write_file }
import ./scenes { apply, blocked, history_of, prints, resolve, stops, undo, with_staging }

with scenarios

test "resolving each blocker lets the run go on, and shows in the history" {
  with_staging(["1_a.sql", "2_b.sql"], () => {
    Exec.register_once("db", Script { code: 1 }, ["scripts/2_b.sql"])
    expect apply().exit_code == 3
    write_file("scripts/1_a.sql", "edited")
    expect resolve("2_b.sql", "not-done")
      == prints(["resolved 2_b.sql", "still blocked: 1_a.sql was edited after it was applied"])
    expect resolve("2_b.sql", "done") == stops(1, "2_b.sql isn't half-finished, edited or missing")
    expect resolve("1_a.sql", "done") == prints(["resolved 1_a.sql"])
    expect apply() == prints(["apply 2_b.sql"])

    expect history_of("staging") == [
      "created",
      "apply 1_a.sql",
      "finished",
      "apply 2_b.sql",
      "failed: exit code 1",
      "resolved as not done",
      "accepted the edit of 1_a.sql",
      "apply 2_b.sql",
      "finished",
    ]
  })
}

test "once a failed script is resolved as done, the run goes on after it" {
  with_staging(["1_a.sh", "2_b.sh", "views.repeat.sh"], () => {
    Exec.register_once("db", Script { code: 1 })
    expect apply() == CommandResult {
      ..stops(3, "1_a.sh failed (exit code 1), and is half-finished"),
      stdout: "apply 1_a.sh\n",
    }

    expect resolve("1_a.sh", "done") == prints(["resolved 1_a.sh"])
    expect apply() == prints(["apply 2_b.sh", "repeat views.repeat.sh"])
  })
}

test "a half-finished undo is resolved by its own name" {
  with_staging(["1_a", "1_a.undo"], () => {
    _ = apply()
    Exec.register("db", Script { code: 1 }, ["scripts/1_a.undo"])
    expect undo().exit_code == 3
    expect apply() == blocked("1_a.undo is half-finished")

    verdict = each("done", "not-done")
    expect resolve("1_a.undo", verdict).exit_code == 0
    expect apply() == prints([if verdict == "done" { "apply 1_a" } else { "nothing to do" }])
  })
}

test "a half-finished undo is resolved before an edit of the script that it undoes" {
  with_staging(["1_a", "1_a.undo"], () => {
    _ = apply()
    Exec.register("db", Script { code: 1 }, ["scripts/1_a.undo"])
    _ = undo()
    write_file("scripts/1_a", "edited")
    early = resolve("1_a", "not-done")
    expect resolve("1_a.undo", "done") == prints(["resolved 1_a.undo"])
    expect early == stops(1, "resolve 1_a.undo first, since it's half-finished")
  })
}
