// `follow` and `unfollow`, and what `plan` and `apply` do in a follower.
import exec { Script }
import tasks
import server/scenarios {
  CommandResult, read_file, remove_file, run_command, start_command, wait, write_file,
}
import ./scenes {
  apply, apply_production, blocked, history_of, plan_or_apply, prints, ran, resolve,
  staging_journal, stops, undo, with_follower, with_staging,
}

with scenarios

fn refuses_to_follow(leader: Str, message: Str) -> CommandResult {
  stops(1, "{message}\nrunonce: to ignore {leader} this once, pass --ahead")
}

test "following is kept in the follower's journal, and runs nothing" {
  with_follower(["1_a"], () => {
    _ = run_command("init demo")
    expect run_command("follow production demo") == prints(["production follows demo"])
    expect run_command("unfollow production") == prints(["production follows nothing"])
    expect history_of("production") == [
      "created",
      "production follows staging",
      "production follows demo",
      "production follows nothing",
    ]

    expect history_of("staging") == ["created"] and ran() == []
  })
}

test "an environment can't follow itself, and both need a journal" {
  with_follower([], () => {
    no_journal = "typo has no journal. If it's a new environment, run: runonce init typo"
    (command, message): (Str, Str) = each(
      ("follow production typo", no_journal),
      ("follow typo staging", no_journal),
      ("unfollow typo", no_journal),
      ("follow production production", "an environment can't follow itself (see --help)"),
    )

    expect run_command(command) == stops(2, message)
    expect history_of("production") == ["created", "production follows staging"]
    expect read_file("journals/typo.journal") is none
  })
}

test "a blocked environment can follow and be followed, and stays blocked" {
  with_staging(["1_a"], () => {
    _ = run_command("init production")
    Exec.register_once("db", Script { code: 1 })
    expect apply().exit_code == 3
    expect run_command("follow production staging") == prints(["production follows staging"])
    expect run_command("follow staging production") == prints(["staging follows production"])
    expect run_command("unfollow staging") == prints(["staging follows nothing"])
    expect apply() == blocked("1_a is half-finished")
    expect resolve("1_a", "done") == prints(["resolved 1_a"])
    expect apply() == prints(["nothing to do"])
  })
}

test "production follows staging, then demo, and then review" {
  with_staging(["001_users.sql", "002_orders.sql", "003_cents.sql", "grants.repeat.sql"], () => {
    for environment in ["production", "demo", "review"] { _ = run_command("init {environment}") }
    write_file("scripts/views.repeat.sql", "views 1")
    _ = apply()
    write_file("scripts/003_cents.sql", "an earlier text")
    _ = run_command("apply review --run db")
    write_file("scripts/003_cents.sql", "003_cents.sql")
    write_file("scripts/001-002_base.sql", "-- runonce replaces: 1 2")
    write_file("scripts/004_index.sql", "index")
    write_file("scripts/views.repeat.sql", "views 2")
    _ = run_command("apply demo --run db --to 3")
    ran_before = ran()

    expect run_command("follow production staging") == prints(["production follows staging"])
    expect run_command("plan production") == prints([
      "apply 001_users.sql",
      "apply 002_orders.sql",
      "apply 003_cents.sql",
      "repeat grants.repeat.sql",
      "held change 4: not tried in staging",
      "held views.repeat.sql: not tried in staging",
    ])

    expect apply_production("--to 1") == prints(["apply 001_users.sql"])
    expect run_command("follow production demo") == prints(["production follows demo"])
    expect apply_production()
      == refuses_to_follow("demo", "change 2 can't be made here by a script that was tried in demo")

    expect run_command("follow production review") == prints(["production follows review"])
    expect apply_production() == refuses_to_follow(
      "review",
      "review is blocked: 003_cents.sql was edited after it was applied",
    )

    expect ran() == ran_before + ["001_users.sql"]
    expect run_command("status production staging") == prints([
      "script             production  staging",
      "001_users.sql      applied     applied",
      "002_orders.sql     pending     applied",
      "001-002_base.sql   partial     covered",
      "003_cents.sql      pending     applied",
      "004_index.sql      pending     pending",
      "grants.repeat.sql  pending     applied",
      "views.repeat.sql   pending     changed",
      "",
      "changes made       1 of 4      3 of 4",
      "state              behind      behind",
      "follows            review      -",
    ])
  })
}

test "a follower with nothing to do says where it's held" {
  with_follower(["1_a", "views.repeat"], () => {
    expect plan_or_apply() == prints([
      "nothing to do",
      "held change 1: not tried in staging",
      "held views.repeat: not tried in staging",
    ])

    expect ran() == []
  })
}

test "an apply only says where it's held once its scripts have succeeded" {
  with_follower(["1_a", "2_b"], () => {
    _ = apply("--to 1")
    Exec.register_once("db", Script { code: 1 })
    expect apply_production().stdout == "apply 1_a\n"

    _ = run_command("resolve production 1_a --as not-done")
    expect apply_production() == prints(["apply 1_a", "held change 2: not tried in staging"])
  })
}

test "--ahead ignores the leader once, and unfollow for good" {
  with_follower(["1_a", "2_b"], () => {
    expect run_command("plan production --ahead") == prints(["apply 1_a", "apply 2_b"])
    expect apply_production("--ahead --to 1") == prints(["apply 1_a"])
    expect apply_production() == prints(["nothing to do", "held change 2: not tried in staging"])

    _ = run_command("unfollow production")
    expect plan_or_apply(each("", "--ahead")) == prints(["apply 2_b"])
  })
}

test "plan --ahead doesn't need the leader's journal" {
  with_follower(["1_a.sh", "2_b.sh"], () => {
    _ = apply_production("--ahead --to 1")
    remove_file(staging_journal)
    expect run_command("plan production --ahead") == prints(["apply 2_b.sh"])
  })
}

test "a leader's missing or damaged journal stops all but --ahead, undoing and resolving" {
  with_follower(["1_a", "1_a.undo"], () => {
    is_missing = each(false, true)
    write_file(staging_journal, "")
    if is_missing { remove_file(staging_journal) }
    expect plan_or_apply() == stops(
      2,
      if is_missing {
        "staging has no journal. If it's a new environment, run: runonce init staging"
      } else {
        "the journal of staging is damaged at line 1: its beginning is missing"
      },
    )

    expect ran() == []
    expect apply_production("--ahead") == prints(["apply 1_a"])

    write_file("scripts/1_a", "edited")
    expect plan_or_apply() == blocked("1_a was edited after it was applied")
    expect run_command("resolve production 1_a --as done") == prints(["resolved 1_a"])
    expect run_command("undo production --run db") == prints(["undo 1_a.undo"])
    expect run_command("status production").stdout.ends_with("follows       staging\n")
    expect run_command("unfollow production") == prints(["production follows nothing"])
  })
}

test "only the direct leader matters" {
  with_follower(["1_a"], () => {
    _ = run_command("init dev")
    _ = apply()
    _ = run_command("follow staging dev")
    remove_file("journals/dev.journal")
    expect plan_or_apply() == prints(["apply 1_a"])
  })
}

test "a follower doesn't even mend its leader's torn last line" {
  with_follower(["1_a"], () => {
    _ = apply()
    torn = (read_file(staging_journal) else panic("init made it")) + `{"at":`
    write_file(staging_journal, torn)
    expect run_command("follow production staging").exit_code == 0
    expect plan_or_apply() == prints(["apply 1_a"])
    expect read_file(staging_journal) == torn
  })
}

test "a follower is refused at once while a script is running in its leader" {
  with_follower(["1_a", "2_b"], () => {
    _ = apply("--to 1")
    Exec.register("slow", Script { steps: [:sleep(10s)] })
    process = start_command("apply staging --run slow")
    wait(1s)
    expect run_command("follow production staging").exit_code == 0
    expect plan_or_apply() == refuses_to_follow("staging", "staging is running 2_b")

    process.signal(:kill)
    expect process.wait_for_exit(1m) == 137
    expect apply_production()
      == refuses_to_follow("staging", "staging is blocked: 2_b is half-finished")
    expect ran() == ["1_a", "2_b"]
  })
}

test "a leader can be used while its follower's scripts run, and isn't read again" {
  with_follower(["1_a", "2_b", "2_b.undo"], () => {
    _ = apply()
    Exec.register("slow", Script { steps: [:sleep(10s)] })
    process = start_command("apply production --run slow")
    wait(1s)
    expect undo() == prints(["undo 2_b.undo"])
    expect process.wait_for_exit(1m) == 0
    expect ran() == ["1_a", "2_b", "1_a", "2_b.undo", "2_b"]
  })
}

test "a follower reads its leader after it has waited for its own turn" {
  with_follower(["1_a", "2_b", "2_b.undo"], () => {
    _ = apply()
    Exec.register("slow", Script { steps: [:sleep(10s)] })
    first = start_command("apply production --run slow --to 1")
    wait(1s)
    (_, outcome) = tasks.all(
      () => {
        wait(1s)
        expect undo() == prints(["undo 2_b.undo"])
      },
      () => plan_or_apply(),
    )

    expect outcome.stdout == "nothing to do\nheld change 2: not tried in staging\n"
    expect first.wait_for_exit(1m) == 0
  })
}
