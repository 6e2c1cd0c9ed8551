// Runs the real main against a fake database, through kills, power cuts, disk faults and races.
import tasks
import server/scenarios {
  check_all_or_nothing, check_concurrent, main_host, power_loss, run_command, write_file,
}
import ./main as runonce

port Database {
  begin(file: Str)
  end(file: Str)
  try_out(file: Str)
}

// This is staging's database. `tried` has the scripts that have finished in dev.
shared type FakeDatabase { done: List<Text> = [], half_done: Text? = none, tried: List<Text> = [] }

FakeDatabase is Database {
  fn begin(edit self, file: Str) {
    expect @half_done is none  // Nothing runs beside or after a half-finished script.
    expect not @done.has(file)
    @half_done = file
  }

  fn end(edit self, file: Str) {
    @half_done = none
    @done.push(file)
  }

  fn try_out(edit self, file: Str) { @tried.push(file) }
}

with scenarios, Database = FakeDatabase {}

fn fake_runner() -> u8 {
  [path] = Env.args() else return 2
  file = path.trim_prefix("scripts/")
  if Env.get("RUNONCE_ENVIRONMENT") == "dev" {
    _ = tasks.sleep(10ms)
    Database.try_out(file)
    return 0
  }

  Database.begin(file)
  _ = tasks.sleep(10ms)
  Database.end(file)
  0
}

fn with_staging(scene: fn()) {
  scenarios.run(runonce.main, autostart: false, other_programs: _ => fake_runner(), () => {
    for file in ["1_a", "1_a.undo", "2_b", "2_b.undo", "views.repeat"] {
      write_file("scripts/{file}", file)
    }

    expect run_command("init staging").exit_code == 0
    scene()
  })
}

const apply = "apply staging --run db"

// Does what a person would: clears away any half-done work, and tells the journal the truth.
fn resolve_any_blocker() {
  // A kill just after a failed sync leaves a line that reads back until the power fails, and no
  // program can tell. Its script is then half-finished, so that's when the person looks.
  if main_host().edit_disk(disk => disk.has_lost_writes()) { power_loss() }

  complaint = run_command("plan staging").stderr
  (subject, some(_)) = complaint.cut_text(" is half-finished") else {
    expect complaint == "" and Database.half_done is none
    return
  }

  file = subject.trim_prefix("runonce: ")
  expect Database.half_done is none or Database.half_done == file
  Database.half_done = none
  verdict = if Database.done.has(file) { "done" } else { "not-done" }
  expect run_command("resolve staging {file} --as {verdict}").exit_code == 0
}

test "whatever fails, each script is applied exactly once" {
  with_staging(() => {
    result = simulate(() => run_command(apply))
    if result.exit_code == 0 {
      power_loss()
      expect run_command("plan staging").stdout == "nothing to do\n"
    }

    resolve_any_blocker()
    expect run_command(apply).exit_code == 0
    expect Database.done == ["1_a", "2_b", "views.repeat"]
  })
}

test "whatever fails, each script is undone exactly once" {
  with_staging(() => {
    expect run_command(apply).exit_code == 0
    _ = simulate(() => run_command("undo staging --run db --count 2"))
    resolve_any_blocker()
    while run_command("undo staging --run db").exit_code == 0 {}
    expect Database.done[3..] == ["2_b.undo", "1_a.undo"]
  })
}

test "runs at the same time take turns" {
  with_staging(() => {
    results = simulate(only: [], () => tasks.map_index(3, _ => run_command(apply)))
    expect results.all(result => result.exit_code == 0)
    expect Database.done == ["1_a", "2_b", "views.repeat"]
  })
}

const undo_to_first = "undo staging --run db --to 1"

fn apply_three() {
  for file in ["3_c", "3_c.undo"] { write_file("scripts/{file}", file) }
  expect run_command(apply).exit_code == 0
}

test "whatever fails, an undo back to a change can be run again, and goes no further" {
  with_staging(() => {
    apply_three()
    result = simulate(() => run_command(undo_to_first))
    if result.exit_code == 0 {
      power_loss()
      expect run_command("plan-undo staging --to 1").stdout == "nothing to do\n"
    }

    resolve_any_blocker()
    expect run_command(undo_to_first).exit_code == 0
    expect Database.done[4..] == ["3_c.undo", "2_b.undo"]
  })
}

test "several people who undo back to a change at the same time go no further" {
  with_staging(() => {
    apply_three()
    commands = [undo_to_first, "undo staging --run db --to 2", undo_to_first]
    results = simulate(only: [], () => tasks.map_index(3, at => run_command(commands[at])))
    expect results.all(result => result.exit_code == 0)
    expect Database.done[4..] == ["3_c.undo", "2_b.undo"]
  })
}

fn consolidate() {
  write_file("scripts/1-2_all", "-- runonce replaces: 1 2")
  write_file("scripts/1-2_all.undo", "")
}

const by_originals: List<Text> = ["1_a", "2_b", "views.repeat"]
const by_consolidated: List<Text> = ["1-2_all", "views.repeat"]

test "whatever fails, a consolidated script runs once, and only where no original did" {
  with_staging(() => {
    has_original = each(false, true)
    if has_original { expect run_command("{apply} --to 1").exit_code == 0 }
    consolidate()
    _ = simulate(() => run_command(apply))
    resolve_any_blocker()
    expect run_command(apply).exit_code == 0
    expect Database.done == if has_original { by_originals } else { by_consolidated }
  })
}

test "a consolidated script that arrives after a crash doesn't run on top of an original" {
  with_staging(() => {
    _ = simulate(() => run_command(apply))
    consolidate()
    resolve_any_blocker()
    has_original = Database.done.has("1_a")
    expect run_command(apply).exit_code == 0
    expect Database.done == if has_original { by_originals } else { by_consolidated }
  })
}

test "whatever fails, a consolidated script is undone once, and its originals aren't" {
  with_staging(() => {
    consolidate()
    expect run_command(apply).exit_code == 0
    _ = simulate(() => run_command("undo staging --run db"))
    resolve_any_blocker()
    while run_command("undo staging --run db").exit_code == 0 {}
    expect run_command("{apply} --to 1").exit_code == 0
    expect Database.done == by_consolidated + ["1-2_all.undo", "1_a"]
  })
}

test "an undo whose end never reached the disk is half-finished, and isn't run again" {
  with_staging(() => {
    consolidate()
    expect run_command(apply).exit_code == 0
    _ = simulate(
      replay: "error(Disk.sync_yielding, 4, failed(other)), crash(Disk.truncate_and_reopen, 1), late_power_loss(after_failed_sync, 1)",
      () => run_command("undo staging --run db"),
    )

    resolve_any_blocker()
    while run_command("undo staging --run db").exit_code == 0 {}
    expect run_command("{apply} --to 1").exit_code == 0
    expect Database.done == by_consolidated + ["1-2_all.undo", "1_a"]
  })
}

test "a run that wants an original and one that wants the consolidated script take turns" {
  with_staging(() => {
    consolidate()
    commands = [apply, "{apply} --to 1", apply]
    results = simulate(only: [], () => tasks.map_index(3, at => run_command(commands[at])))
    expect results.all(result => result.exit_code == 0)
    expect Database.done == by_originals or Database.done == by_consolidated
  })
}

test "init and resolve happen completely or not at all" {
  with_staging(() => {
    expect run_command(apply).exit_code == 0
    write_file("scripts/1_a", "edited")
    command = each("init production", "resolve staging 1_a --as done")
    check_all_or_nothing(command, reads: ["status"])
  })
}

test "follow and unfollow happen completely or not at all" {
  with_staging(() => {
    for command in ["init production", "init demo", "follow production demo"] {
      expect run_command(command).exit_code == 0
    }

    command = each("follow production staging", "unfollow production")
    check_all_or_nothing(command, reads: ["status"])
  })
}

test "only one of two people resolves a script" {
  with_staging(() => {
    expect run_command(apply).exit_code == 0
    write_file("scripts/1_a", "edited")
    check_concurrent("resolve staging 1_a --as done", "resolve staging 1_a --as not-done", reads: [
      "status",
    ])
  })
}

test "only one of two people resolves a renumbered script" {
  with_staging(() => {
    expect run_command(apply).exit_code == 0
    write_file("scripts/2_b", "another")
    write_file("scripts/3_b", "2_b")
    check_concurrent("resolve staging 3_b --as done", "resolve staging 3_b --as not-done", reads: [
      "status",
    ])
  })
}

const apply_dev = "apply dev --run db"

fn follow_dev() {
  for command in ["init dev", "follow staging dev"] { expect run_command(command).exit_code == 0 }
}

test "whatever fails, a follower runs just what was tried, once, and says where it's held" {
  with_staging(() => {
    follow_dev()
    expect run_command("{apply_dev} --to 1").exit_code == 0
    consolidate()
    result = simulate(() => run_command(apply))
    if result.exit_code == 0 {
      expect result.stdout.ends_with(
        "held change 2: not tried in dev\nheld views.repeat: not tried in dev\n"
      )
    }

    resolve_any_blocker()
    expect run_command(apply).exit_code == 0
    expect Database.done == ["1_a"]
  })
}

test "whatever fails in the leader, its follower only runs what has finished there" {
  with_staging(() => {
    follow_dev()
    _ = simulate(() => run_command(apply_dev))
    _ = run_command(apply)
    expect Database.done == Database.tried.first_items(Database.done.size)
  })
}

test "two environments that follow each other never hang, or get ahead of what was tried" {
  with_staging(() => {
    follow_dev()
    expect run_command("follow dev staging").exit_code == 0
    commands = [apply, apply_dev, "{apply_dev} --ahead --to 1", apply, "plan dev", "plan staging"]
    results = simulate(only: [], () => tasks.map_index(6, at => run_command(commands[at])))
    for result in results {
      expect result.exit_code == 0
        or (result.exit_code == 1 and result.stderr.contains(" is running 1_a\n"))
    }

    expect run_command(apply).exit_code == 0
    expect Database.done == ["1_a"] and Database.tried == ["1_a"]
  })
}

test "follow takes its turn with an apply" {
  with_staging(() => {
    expect run_command("init dev").exit_code == 0
    commands = [apply, "follow staging dev"]
    results = simulate(only: [], () => tasks.map_index(2, at => run_command(commands[at])))
    expect results.all(result => result.exit_code == 0)
    expect Database.done == if results[0].stdout.contains("held") { [] } else { by_originals }
    expect run_command("status staging").stdout.ends_with("follows       dev\n")
  })
}
