// Whom the command reaches, by which ways, and when it gives up.
import server/scenarios { CommandResult, run_command, write_file }
import ./field_files { field_file, shelter }
import ./main { expect_report, pair, with_tool }

test "an empty roster takes no rounds" with scenarios {
  field = field_file(base_hears: "", [])
  expect_report("", field, 0, """
    Bulletin 1: Boil all water.
    Reached 0 of 0 shelters in 0 rounds, by slot 1.

    """)
}

test "an answer that comes home by two ways is counted once" with scenarios {
  field = field_file(base_hears: "school mill clinic", [
    shelter("school", "water", hears: "base farm"),
    shelter("mill", "diesel", hears: "base farm"),
    shelter("clinic", "ice", hears: "base"),
    shelter("farm", "tents", hears: "clinic"),
  ])
  stdout = """
    Bulletin 1: Boil all water.
    Reached 4 of 4 shelters in 3 rounds, by slot 29.

    REACHED  NEEDS   BATTERY  OUT AND BACK
    school   water   99%      base > school > base
    mill     diesel  99%      base > mill > base
    clinic   ice     99%      base > clinic > base
    farm     tents   99%      base > clinic > farm > school > base

    """
  with_tool(() => {
    ran = run_command(`--log - "Boil all water."`, input: field)
    expect ran.exit_code == 0 and ran.stdout == stdout
    expect ran.stderr.contains("slot 28: mill relays the answer of farm; heard by base")
  })
}

test "a relay that fails is routed round" with scenarios {
  field = field_file(base_hears: "school clinic", [
    shelter("school", "water", hears: "base mill", fails_at: 24),
    shelter("mill", "diesel", hears: "school farm chapel"),
    shelter("farm", "tents", hears: "mill"),
    shelter("clinic", "ice", hears: "base chapel"),
    shelter("chapel", "blankets", hears: "clinic mill"),
  ])
  expect_report("", field, 0, """
    Bulletin 1: Boil all water.
    Reached 5 of 5 shelters in 4 rounds, by slot 42.

    REACHED  NEEDS     BATTERY  OUT AND BACK
    school   water     99%      base > school > base
    mill     diesel    99%      base > school > mill > school > base
    farm     tents     99%      base > clinic > chapel > mill > farm > mill > chapel > clinic > base
    clinic   ice       99%      base > clinic > base
    chapel   blankets  99%      base > clinic > chapel > clinic > base

    """)
}

test "a shortcut is used where it works, and the clear way where it doesn't" with scenarios {
  field = field_file(base_hears: "s1 s2:50 s3:50 s4:50 s5:50", [
    shelter("s1", "water", hears: "base s2"),
    shelter("s2", "water", hears: "s1 s3"),
    shelter("s3", "water", hears: "s2 s4"),
    shelter("s4", "water", hears: "s3 s5"),
    shelter("s5", "water", hears: "s4"),
  ])
  expect_report("--seed 199", field, 0, """
    Bulletin 1: Boil all water.
    Reached 5 of 5 shelters in 5 rounds, by slot 150.

    REACHED  NEEDS  BATTERY  OUT AND BACK
    s1       water  98%      base > s1 > base
    s2       water  98%      base > s1 > s2 > base
    s3       water  98%      base > s1 > s2 > s3 > s2 > base
    s4       water  98%      base > s1 > s2 > s3 > s4 > base
    s5       water  99%      base > s1 > s2 > s3 > s4 > s5 > base

    """)
}

test "the seed alone decides what a faint link loses" with scenarios {
  faint = pair.replace("100", "50")
  with_tool(() => {
    first = run_command("- Evacuate --log --seed 2", input: faint)
    expect run_command("- Evacuate --log --seed 2", input: faint) == first
    expect run_command("- Evacuate --log --seed 3", input: faint).stderr != first.stderr
  })
}

test "the report says where each missing shelter was last heard" with scenarios {
  with_tool(() => {
    ran = run_command("valley Evacuate")
    expect ran.exit_code == 1
    expect ran.stdout.cut_text("NOT REACHED  LAST HEARD\n").1 == """
      quarry       at library in slot 31, where the battery is too low to relay
      ferry        at harbor in slot 32
      island       never

      """
  })
}

test "a deaf shelter's old answer shows where it is, but doesn't count" with scenarios {
  field = field_file(base_hears: "school ferry", [
    shelter("school", "water", hears: "base", old_answer: "sandbags"),
    shelter("ferry", "rope", hears: "", old_answer: "nothing yet"),
  ])
  stdout = """
    Bulletin 7: Boil all water.
    Reached 1 of 2 shelters in 8 rounds, by slot 33.

    REACHED  NEEDS  BATTERY  OUT AND BACK
    school   water  98%      base > school > base

    NOT REACHED  LAST HEARD
    ferry        at base in slot 6

    """
  with_tool(() => {
    write_file("field.json", field)
    expect run_command(`--number 7 field.json "Boil all water."`)
      == CommandResult { exit_code: 1, stdout }
  })
}

test "a one-way loop stays unreached" with scenarios {
  field = field_file(base_hears: "mill", [
    shelter("school", "water", hears: "base"),
    shelter("mill", "diesel", hears: "school"),
  ])
  expect_report("", field, 1, """
    Bulletin 1: Boil all water.
    Reached 0 of 2 shelters in 7 rounds, by slot 24.

    NOT REACHED  LAST HEARD
    school       never
    mill         at base in slot 6

    """)
}

test "the base gives up after the tries that were asked for" with scenarios {
  field = field_file(base_hears: "", [shelter("island", "a boat", hears: "")])
  expect_report("--tries 5", field, 1, """
    Bulletin 1: Boil all water.
    Reached 0 of 1 shelter in 10 rounds, by slot 19.

    NOT REACHED  LAST HEARD
    island       never

    """)
}

test "a hopeless search takes as many tries as were asked for" with scenarios {
  // With no leads, a try is a search and a census.
  island = field_file(base_hears: "", [shelter("island", "", hears: "")])
  (option, rounds) = each(("", 6), ("--tries 1", 2), ("--tries 5", 10))
  with_tool(() => {
    ran = run_command("- Evacuate --log {option}", input: island)
    expect ran.exit_code == 1 and ran.stdout.contains("Reached 0 of 1 shelter in {rounds} rounds")
    expect ran.stderr.starts_with("slot 1: island signs on; heard by nobody\n")
  })
}

test "the help gives the limit on tries, and --tries has none of its own" with scenarios {
  with_tool(() => {
    expect run_command("--help").stdout.contains("N plus three at most")
    expect run_command("pair Evacuate --tries {Int.max_value()}").exit_code == 0
  })
}
