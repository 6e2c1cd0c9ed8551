// `list`, and the checks of the folder that it shares with the other commands.
import server/scenarios { read_file, run_command, write_file }
import ./scenes { apply, prints, ran, staging_journal, stops, with_scripts, with_staging }

with scenarios

test "list gives the scripts in order, and leaves out what can't be one" {
  with_scripts(["10_b.sql", "2_a.sql", "2_a.sql~", ".keep", "README.md", "data/x.csv"], () => {
    expect run_command("list") == prints(["2_a.sql", "10_b.sql"])
  })
}

test "what may have been meant as a script is never passed over" {
  with_scripts(["1_a.sql", "2-b.sql"], () => {
    expect run_command("list")
      == stops(2, "2-b.sql isn't named like a script, such as 001_name.sql or name.repeat.sql")

    write_file("other/3_c/up.sql", "")
    expect run_command("--scripts other list") == stops(2, "other/3_c: it's a folder")
    expect run_command("--scripts nowhere list") == stops(2, "nowhere: no such file or folder")
  })
}

test "originals may be listed in a comment that's closed" {
  with_staging(["2_b.sql"], () => {
    write_file("scripts/1-3_all.sql", "/* runonce replaces: 1 2 3 */\n")
    write_file("scripts/4-5_more.xml", "<!-- runonce replaces: 4 5--> \r\n")
    expect run_command("list") == prints(["1-3_all.sql", "2_b.sql", "4-5_more.xml"])
    expect run_command("plan staging") == prints(["apply 1-3_all.sql", "apply 4-5_more.xml"])
  })
}

test "an undo script's leading zeros and extension may differ from its script's" {
  pairs: List<(Str, Str)> = [
    ("001_users.sql", "1_users.undo.sh"),
    ("002_v1.2", "002_v1.2.undo"),
    ("003_cents.up.sql", "003_cents.undo.sql"),
  ]

  with_scripts(pairs.flat_map(pair => [pair.0, pair.1]), () => {
    expect run_command("list").stdout == pairs.map(pair => "{pair.0}\n  {pair.1}\n").join("")
  })
}

test "another script's undo script stops every command that reads the folder" {
  with_staging(["001_users.sql", "002_orders.sql", "003_cents.sql"], () => {
    _ = apply("--to 2")
    write_file("scripts/002_cents.undo.sql", "update users set cents = cents / 100;\n")
    journal_before = read_file(staging_journal)
    command = each(
      "undo staging --run db",
      "plan-undo staging",
      "apply staging --run db",
      "plan staging",
      "resolve staging 002_orders.sql --as done",
      "status",
      "list",
    )

    expect run_command(command)
      == stops(2, "002_cents.undo.sql isn't named after 002_orders.sql, which has its number")
    expect ran() == ["001_users.sql", "002_orders.sql"]
    expect read_file(staging_journal) == journal_before
  })
}

test "a script that's marked both undo and repeat is refused, and never runs" {
  with_staging(["views.repeat.sh", "views.undo.repeat.sh"], () => {
    expect run_command(each("list", "apply staging --run db")) == stops(
      2,
      "views.undo.repeat.sh is marked both undo and repeat, but repeat scripts are never undone",
    )

    expect ran() == []
  })
}

test "a repeat script may be called undo" {
  with_staging(["undo.repeat.sh"], () => { expect apply() == prints(["repeat undo.repeat.sh"]) })
}

test "scripts in a subfolder are refused, and never passed over" {
  (file, problem): (Str, Str) = each(
    ("billing/005_tax.sh", "billing holds 005_tax.sh"),
    ("billing/later/005_tax.sh", "billing/later holds 005_tax.sh"),
    ("2027-01-06-120000_users/up.sh", "2027-01-06-120000_users is numbered like a script"),
    ("data/2027/rates.csv", "data/2027 is numbered like a script"),
  )

  with_staging(["1_a.sh", file], () => {
    expect run_command(each("apply staging --run db", "plan staging", "status", "list"))
      == stops(2, "the subfolder {problem}, but scripts in subfolders never run")
    expect ran() == []
  })
}

test "helpers and ignored names in subfolders are passed over" {
  beside: [Str] = [
    "include/helpers.sql", "include/4_d.sh~", "include/.old/5_e.sh", ".archive/6_f.sh",
  ]
  with_staging(["1_a.sh"] + beside, () => { expect apply() == prints(["apply 1_a.sh"]) })
}
