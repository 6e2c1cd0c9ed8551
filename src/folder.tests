import ./fixtures { folder_of }

fn files_in_order(entries: [Str]) -> List<Text> {
  folder_of(entries).changes.values().map(change => change.source.file)
}

expect files_in_order(["10_c.sql", "1_a.sql", "9_b.sql"]) == ["1_a.sql", "9_b.sql", "10_c.sql"]
expect folder_of(["01_a.sql", "1_b.sql"]) fails Invalid.same_number("01_a.sql", "1_b.sql")
expect folder_of(["1_a.sql", "users.sql"]) fails Invalid.bad_name("users.sql")
expect checksum_of("abc") == "ba7816bf8f01cfea414140de5dae2223b00361a396177a9cb410ff61f20015ad"
expect folder_of(["1_a.sql", "2_a.undo.sql"]) fails Invalid.stray_undo("2_a.undo.sql")
expect folder_of(["1_a", "1_a.undo", "1_b.undo"]) fails Invalid.same_number("1_a.undo", "1_b.undo")
