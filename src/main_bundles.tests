// Carrying several answers in one transmission, with --bundle.
import server/scenarios { run_command }
import ./field_files { farms, field_file, outposts, school_field, shelter }
import ./main { expect_report, with_tool }

test "six answers take two bundles of up to four" with scenarios {
  expect_report("--bundle 4", school_field(farms(6)), 0, """
    Bulletin 1: Boil all water.
    Reached 7 of 7 shelters in 2 rounds, by slot 34.

    REACHED  NEEDS    BATTERY  OUT AND BACK
    school   water    99%      base > school > base
    farm1    2 tents  99%      base > school > farm1 > school > base
    farm2    3 tents  99%      base > school > farm2 > school > base
    farm3    4 tents  99%      base > school > farm3 > school > base
    farm4    5 tents  99%      base > school > farm4 > school > base
    farm5    6 tents  99%      base > school > farm5 > school > base
    farm6    7 tents  99%      base > school > farm6 > school > base

    """)
}

test "bundles are repacked at each relay" with scenarios {
  relays = [
    shelter("school", "water", hears: "base mill barn"),
    shelter("mill", "diesel", hears: "school farm1 farm2 farm3"),
    shelter("barn", "hay", hears: "school hut1 hut2 hut3"),
  ]
  beyond = outposts("farm", 3, "tents", hears: "mill") + outposts("hut", 3, "stoves", hears: "barn")
  field = field_file(base_hears: "school", relays + beyond)
  expect_report("--bundle 8", field, 0, """
    Bulletin 1: Boil all water.
    Reached 9 of 9 shelters in 3 rounds, by slot 45.

    REACHED  NEEDS     BATTERY  OUT AND BACK
    school   water     99%      base > school > base
    mill     diesel    99%      base > school > mill > school > base
    barn     hay       99%      base > school > barn > school > base
    farm1    2 tents   99%      base > school > mill > farm1 > mill > school > base
    farm2    3 tents   99%      base > school > mill > farm2 > mill > school > base
    farm3    4 tents   99%      base > school > mill > farm3 > mill > school > base
    hut1     2 stoves  99%      base > school > barn > hut1 > barn > school > base
    hut2     3 stoves  99%      base > school > barn > hut2 > barn > school > base
    hut3     4 stoves  99%      base > school > barn > hut3 > barn > school > base

    """)
}

test "each answer in a bundle keeps its own needs, battery and path" with scenarios {
  field = field_file(base_hears: "school", [
    shelter("school", "water", hears: "base lookout farm clinic"),
    shelter("lookout", "rope", hears: "base", battery: 45),
    shelter("farm", "tarpaulins", hears: "school", battery: 12),
    shelter("clinic", "insulin", hears: "school", battery: 70, old_answer: "nothing yet"),
  ])
  stdout = """
    Bulletin 1: Boil all water.
    Reached 4 of 4 shelters in 2 rounds, by slot 21.

    REACHED  NEEDS       BATTERY  OUT AND BACK
    school   water       99%      base > school > base
    lookout  rope        44%      base > lookout > school > base
    farm     tarpaulins  11% low  base > school > farm > school > base
    clinic   insulin     69%      base > school > clinic > school > base

    """
  with_tool(() => {
    ran = run_command("--bundle 3 --log - \"Boil all water.\"", input: field)
    expect ran.exit_code == 0 and ran.stdout == stdout
    expect ran.stderr.ends_with(
      "slot 20: school relays the answers of lookout, farm, clinic; heard by base, farm, clinic\n"
    )
  })
}

test "a lost answer doesn't hold up the rest of its bundle" with scenarios {
  var beyond = farms(4)
  beyond[1].fails_at = 16
  expect_report("--bundle 4 --tries 1", school_field(beyond), 1, """
    Bulletin 1: Boil all water.
    Reached 4 of 5 shelters in 5 rounds, by slot 48.

    REACHED  NEEDS    BATTERY  OUT AND BACK
    school   water    98%      base > school > base
    farm1    2 tents  99%      base > school > farm1 > school > base
    farm3    4 tents  99%      base > school > farm3 > school > base
    farm4    5 tents  99%      base > school > farm4 > school > base

    NOT REACHED  LAST HEARD
    farm2        at school in slot 13

    """)
}

test "at --bundle 1, each answer costs its relay a send" with scenarios {
  expect_report(each("--bundle 1", ""), school_field(farms(10), battery: 21), 1, """
    Bulletin 1: Boil all water.
    Reached 6 of 11 shelters in 8 rounds, by slot 69.

    REACHED  NEEDS    BATTERY  OUT AND BACK
    school   water    20% low  base > school > base
    farm1    2 tents  99%      base > school > farm1 > school > base
    farm2    3 tents  99%      base > school > farm2 > school > base
    farm3    4 tents  99%      base > school > farm3 > school > base
    farm4    5 tents  99%      base > school > farm4 > school > base
    farm5    6 tents  99%      base > school > farm5 > school > base

    NOT REACHED  LAST HEARD
    farm6        at school in slot 29, where the battery is too low to relay
    farm7        at school in slot 30, where the battery is too low to relay
    farm8        at school in slot 31, where the battery is too low to relay
    farm9        at school in slot 32, where the battery is too low to relay
    farm10       at school in slot 33, where the battery is too low to relay

    """)
}

test "a relay with 0.5% to spare carries ten answers in bundles of two" with scenarios {
  expect_report("--bundle 2", school_field(farms(10), battery: 21), 0, """
    Bulletin 1: Boil all water.
    Reached 11 of 11 shelters in 2 rounds, by slot 53.

    REACHED  NEEDS     BATTERY  OUT AND BACK
    school   water     20% low  base > school > base
    farm1    2 tents   99%      base > school > farm1 > school > base
    farm2    3 tents   99%      base > school > farm2 > school > base
    farm3    4 tents   99%      base > school > farm3 > school > base
    farm4    5 tents   99%      base > school > farm4 > school > base
    farm5    6 tents   99%      base > school > farm5 > school > base
    farm6    7 tents   99%      base > school > farm6 > school > base
    farm7    8 tents   99%      base > school > farm7 > school > base
    farm8    9 tents   99%      base > school > farm8 > school > base
    farm9    10 tents  99%      base > school > farm9 > school > base
    farm10   11 tents  99%      base > school > farm10 > school > base

    """)
}

test "a radio at its reserve carries no bundle" with scenarios {
  expect_report("--bundle 8", school_field(farms(3), battery: 20), 1, """
    Bulletin 1: Boil all water.
    Reached 1 of 4 shelters in 7 rounds, by slot 30.

    REACHED  NEEDS  BATTERY  OUT AND BACK
    school   water  19% low  base > school > base

    NOT REACHED  LAST HEARD
    farm1        at school in slot 10, where the battery is too low to relay
    farm2        at school in slot 11, where the battery is too low to relay
    farm3        at school in slot 12, where the battery is too low to relay

    """)
}

test "a bundle size has to be a whole number, and at least 1" with scenarios {
  size = each("0", "-1", "1.5", "many")
  with_tool(() => {
    ran = run_command("--bundle {size} - Evacuate", input: school_field(farms(6)))
    expect ran.exit_code == 2 and ran.stdout == "" and ran.stderr.contains("--bundle")
  })
}

test "a bundle size has no upper limit" with scenarios {
  with_tool(() => {
    ran = run_command("--bundle {Int.max_value()} - Evacuate", input: school_field(farms(6)))
    expect ran.stdout.contains("Reached 7 of 7 shelters in 2 rounds, by slot 33.")
  })
}
