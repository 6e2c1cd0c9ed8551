// What the commands do with a journal that's torn or damaged.
import server/scenarios { read_file, read_file_bytes, run_command, write_file }
import ../folder
import ./scenes { applied_lines, apply, prints, ran, resolve, staging_journal, with_staging }

with scenarios

// Gives staging this journal, which has to stop a command at that line and be left as it is.
fn expect_damaged_at(line: Int, text: [u8]) {
  write_file(staging_journal, text)
  ran_before = ran()
  outcome = run_command(each("apply staging --run db", "undo staging --run db", "status"))
  expect outcome.exit_code == 2 and outcome.stdout == ""
  expect outcome.stderr.starts_with("runonce: the journal of staging is damaged at line {line}: ")
  expect ran() == ran_before and read_file_bytes(staging_journal) == copy text
}

test "a journal's torn or unended last line is mended before more is added" {
  with_staging(["1_a.sql"], () => {
    text = read_file(staging_journal) else panic("init made it")
    write_file(staging_journal, text.trim() + each("", "\n\{\"at\":"))
    expect apply() == prints(["apply 1_a.sql"])
    expect apply() == prints(["nothing to do"])
  })
}

test "a script whose start is torn in the journal is still to run" {
  with_staging(["1_a.sh", "2_b.sh", "3_c.sh"], () => {
    _ = apply("--to 1")
    text = read_file(staging_journal) else panic("init made it")
    write_file(staging_journal, text + applied_lines("2_b.sh", 2, "2_b.sh")[..100])
    expect apply() == prints(["apply 2_b.sh", "apply 3_c.sh"])
  })
}

test "a journal that ends in garbage is refused, and left as it is" {
  with_staging(["1_a.sh", "2_b.sh", "3_c.sh"], () => {
    _ = apply()
    var text = read_file_bytes(staging_journal) else panic("init made it")
    garbage: u8 = each(0xff, 'U')
    for at in 320..text.size { text[at] = garbage }
    expect_damaged_at(4, text)
  })
}

test "a journal with a damaged list of originals is refused, and left as it is" {
  with_staging(["1_a.sh", "2_b.sh", "3_c.sh"], () => {
    write_file("scripts/1-3_all.sh", "# runonce replaces: 1 2 3")
    expect apply() == prints(["apply 1-3_all.sh"])
    text = read_file(staging_journal) else panic("init made it")
    expect_damaged_at(2, text.replace("[1,2,3]", "[1,2,2]"))
  })
}

test "a script that a swap left with another's number is read back under its old name" {
  with_staging(["1_a", "2_b"], () => {
    _ = apply()
    write_file("moved/1_b", "2_b")
    write_file("moved/3_a", "1_a")
    expect resolve("3_a --scripts moved", "not-done").exit_code == 0
    expect resolve("1_b --scripts moved", "done").exit_code == 0

    write_file("later/1_b", "2_b")
    write_file("later/4_a", "1_a")
    expect resolve("4_a --scripts later", "done") == prints(["resolved 4_a"])
    expect apply("--scripts later") == prints(["nothing to do"])

    text = read_file(staging_journal) else panic("init made it")
    was = `"1_a","checksum":"` + folder.checksum_of("1_a") + `"},"numbers":[2]`
    expect text.count(was) == 1
    expect_damaged_at(8, text.replace(was, was.replace("1_a", "5_a")))
  })
}
