// Keeping charge back with --keep, and what the report says of it.
import server/scenarios { run_command }
import ./field_files { farms, field_file, ridge_field, school_field, shelter }
import ./main { expect_report, with_tool }

const farm = shelter("farm", "tents", hears: "school", battery: 80)

test "a radio with more than --keep still relays" with scenarios {
  expect_report("--keep 50", school_field([farm], battery: 70), 0, """
    Bulletin 1: Boil all water.
    Reached 2 of 2 shelters in 2 rounds, by slot 13.

    REACHED  NEEDS  BATTERY  OUT AND BACK
    school   water  69%      base > school > base
    farm     tents  79%      base > school > farm > school > base

    """)
}

test "a radio with less than --keep is routed round, and isn't marked low" with scenarios {
  field = field_file(base_hears: "school clinic", [
    shelter("school", "water", hears: "base farm", battery: 48),
    shelter("clinic", "ice", hears: "base chapel", battery: 60),
    shelter("chapel", "blankets", hears: "clinic farm", battery: 60),
    shelter("farm", "tents", hears: "school chapel", battery: 80),
  ])
  expect_report("--keep 50", field, 0, """
    Bulletin 1: Boil all water.
    Reached 4 of 4 shelters in 3 rounds, by slot 26.

    REACHED  NEEDS     BATTERY  OUT AND BACK
    school   water     47%      base > school > base
    clinic   ice       59%      base > clinic > base
    chapel   blankets  59%      base > clinic > chapel > clinic > base
    farm     tents     79%      base > clinic > chapel > farm > chapel > clinic > base

    """)
}

test "a relay is used down to exactly --keep, and is then being saved" with scenarios {
  expect_report("--keep 50", school_field(farms(8), battery: 51), 1, """
    Bulletin 1: Boil all water.
    Reached 6 of 9 shelters in 8 rounds, by slot 57.
    --keep 50 is saving 1 battery, so a lower --keep may reach more shelters.

    REACHED  NEEDS    BATTERY  OUT AND BACK
    school   water    50%      base > school > base
    farm1    2 tents  99%      base > school > farm1 > school > base
    farm2    3 tents  99%      base > school > farm2 > school > base
    farm3    4 tents  99%      base > school > farm3 > school > base
    farm4    5 tents  99%      base > school > farm4 > school > base
    farm5    6 tents  99%      base > school > farm5 > school > base

    NOT REACHED  LAST HEARD
    farm6        at school in slot 25, where the battery is being saved
    farm7        at school in slot 26, where the battery is being saved
    farm8        at school in slot 27, where the battery is being saved

    """)
}

test "bundles carry more answers on the charge above --keep" with scenarios {
  expect_report("--keep 50 --bundle 4", school_field(farms(8), battery: 51), 0, """
    Bulletin 1: Boil all water.
    Reached 9 of 9 shelters in 2 rounds, by slot 42.

    REACHED  NEEDS    BATTERY  OUT AND BACK
    school   water    50%      base > school > base
    farm1    2 tents  99%      base > school > farm1 > school > base
    farm2    3 tents  99%      base > school > farm2 > school > base
    farm3    4 tents  99%      base > school > farm3 > school > base
    farm4    5 tents  99%      base > school > farm4 > school > base
    farm5    6 tents  99%      base > school > farm5 > school > base
    farm6    7 tents  99%      base > school > farm6 > school > base
    farm7    8 tents  99%      base > school > farm7 > school > base
    farm8    9 tents  99%      base > school > farm8 > school > base

    """)
}

test "at --keep 100, nobody relays" with scenarios {
  expect_report("--keep 100", school_field([farm], battery: 100), 1, """
    Bulletin 1: Boil all water.
    Reached 1 of 2 shelters in 7 rounds, by slot 18.
    --keep 100 is saving 1 battery, so a lower --keep may reach more shelters.

    REACHED  NEEDS  BATTERY  OUT AND BACK
    school   water  99%      base > school > base

    NOT REACHED  LAST HEARD
    farm         at school in slot 6, where the battery is being saved

    """)
}

test "a --keep that's no higher than the reserves changes nothing" with scenarios {
  // The school has more answers to carry than its reserve allows.
  field = school_field(farms(10), battery: 21)
  keep = each(0, 10, 20)
  with_tool(() => {
    expect run_command("--keep {keep} --log - Evacuate", input: field)
      == run_command("--log - Evacuate", input: field)
  })
}

test "--keep has to be a whole percentage" with scenarios {
  keep = each("101", "half", "-1", "50.5", "50%", `""`)
  with_tool(() => {
    ran = run_command("--keep {keep} - Evacuate", input: school_field([farm], battery: 70))
    expect ran.exit_code == 2 and ran.stdout == "" and ran.stderr.contains("--keep")
  })
}

test "the report tells a battery that's being saved from one that's low" with scenarios {
  field = field_file(base_hears: "school library", [
    shelter("school", "water", hears: "base farm", battery: 45),
    shelter("farm", "tents", hears: "school", battery: 80),
    shelter("library", "formula", hears: "base quarry", battery: 12),
    shelter("quarry", "a stretcher", hears: "library", battery: 80),
  ])
  expect_report("--keep 50", field, 1, """
    Bulletin 1: Boil all water.
    Reached 2 of 4 shelters in 7 rounds, by slot 28.
    --keep 50 is saving 1 battery, so a lower --keep may reach more shelters.

    REACHED  NEEDS    BATTERY  OUT AND BACK
    school   water    44%      base > school > base
    library  formula  11% low  base > library > base

    NOT REACHED  LAST HEARD
    farm         at school in slot 10, where the battery is being saved
    quarry       at library in slot 12, where the battery is too low to relay

    """)
}

test "it's the lower figure, before rounding, that shows a battery is being saved" with scenarios {
  // The ridge was last heard with over 75%. The harbor ends with a little over 53%.
  with_tool(() => {
    ridge = run_command("--keep 75 - Evacuate", input: ridge_field(80)).stdout
    expect ridge.contains("74-79%  ")
    expect ridge.ends_with("at ridge in slot 30, where the battery is being saved\n")

    harbor = run_command("--keep 53 valley Evacuate").stdout
    expect harbor.contains("a pump         53%  ") and harbor.contains("at harbor in slot 32\n")
  })
}

test "the hint counts every battery that's being saved, whomever it hears" with scenarios {
  field = field_file(base_hears: "school clinic", [
    shelter("school", "water", hears: "base mill", battery: 45),
    shelter("mill", "diesel", hears: "school farm", battery: 90),
    shelter("farm", "tents", hears: "mill", battery: 80),
    shelter("clinic", "ice", hears: "base", battery: 30),
  ])
  expect_report("--keep 50", field, 1, """
    Bulletin 1: Boil all water.
    Reached 2 of 4 shelters in 7 rounds, by slot 28.
    --keep 50 is saving 2 batteries, so a lower --keep may reach more shelters.

    REACHED  NEEDS  BATTERY  OUT AND BACK
    school   water  44%      base > school > base
    clinic   ice    29%      base > clinic > base

    NOT REACHED  LAST HEARD
    mill         at school in slot 10, where the battery is being saved
    farm         never

    """)
}

test "the hint leaves out a battery that's low, by its own reserve" with scenarios {
  field = field_file(base_hears: "school clinic library", [
    shelter("school", "water", hears: "base farm", battery: 65),
    shelter("farm", "tents", hears: "school", battery: 80),
    shelter("clinic", "ice", hears: "base", battery: 55, reserve: 60),
    shelter("library", "formula", hears: "base", battery: 12),
  ])
  expect_report("--keep 70 --bundle 8", field, 1, """
    Bulletin 1: Boil all water.
    Reached 3 of 4 shelters in 7 rounds, by slot 26.
    --keep 70 is saving 1 battery, so a lower --keep may reach more shelters.

    REACHED  NEEDS    BATTERY  OUT AND BACK
    school   water    64%      base > school > base
    clinic   ice      54% low  base > clinic > base
    library  formula  11% low  base > library > base

    NOT REACHED  LAST HEARD
    farm         at school in slot 10, where the battery is being saved

    """)
}

test "the hint is given though the missing shelter's own line blames a low battery" with scenarios {
  field = field_file(base_hears: "school mill", [
    shelter("mill", "diesel", hears: "base farm", battery: 15),
    shelter("school", "water", hears: "base farm", battery: 45),
    shelter("farm", "tents", hears: "school mill", battery: 100),
  ])
  expect_report("--keep 50", field, 1, """
    Bulletin 1: Boil all water.
    Reached 2 of 3 shelters in 7 rounds, by slot 22.
    --keep 50 is saving 1 battery, so a lower --keep may reach more shelters.

    REACHED  NEEDS   BATTERY  OUT AND BACK
    mill     diesel  14% low  base > mill > base
    school   water   44%      base > school > base

    NOT REACHED  LAST HEARD
    farm         at mill in slot 9, where the battery is too low to relay

    """)
}

test "the hint is given even if a lower --keep wouldn't help" with scenarios {
  field = field_file(base_hears: "school", [
    shelter("school", "water", hears: "base", battery: 45),
    shelter("island", "a boat", hears: "", battery: 95),
  ])
  expect_report("--keep 50", field, 1, """
    Bulletin 1: Boil all water.
    Reached 1 of 2 shelters in 7 rounds, by slot 18.
    --keep 50 is saving 1 battery, so a lower --keep may reach more shelters.

    REACHED  NEEDS  BATTERY  OUT AND BACK
    school   water  44%      base > school > base

    NOT REACHED  LAST HEARD
    island       never

    """)
}

test "there's no hint if no battery is being saved" with scenarios {
  field = field_file(base_hears: "school library", [
    shelter("school", "water", hears: "base", battery: 90),
    shelter("library", "formula", hears: "base quarry", battery: 12),
    shelter("quarry", "a stretcher", hears: "library", battery: 80),
  ])
  expect_report("--keep 50", field, 1, """
    Bulletin 1: Boil all water.
    Reached 2 of 3 shelters in 7 rounds, by slot 31.

    REACHED  NEEDS    BATTERY  OUT AND BACK
    school   water    88%      base > school > base
    library  formula  11% low  base > library > base

    NOT REACHED  LAST HEARD
    quarry       at library in slot 9, where the battery is too low to relay

    """)
}

test "there's no hint if nobody is missing" with scenarios {
  field = field_file(base_hears: "school clinic", [
    shelter("school", "water", hears: "base", battery: 45),
    shelter("clinic", "ice", hears: "base", battery: 30),
  ])
  expect_report("--keep 50", field, 0, """
    Bulletin 1: Boil all water.
    Reached 2 of 2 shelters in 1 round, by slot 10.

    REACHED  NEEDS  BATTERY  OUT AND BACK
    school   water  44%      base > school > base
    clinic   ice    29%      base > clinic > base

    """)
}

test "there's no hint for a battery that's above --keep before rounding" with scenarios {
  field = field_file(base_hears: "school", [
    shelter("school", "water", hears: "base", battery: 51),
    shelter("island", "a boat", hears: "", battery: 95),
  ])
  expect_report("--keep 50 --tries 1", field, 1, """
    Bulletin 1: Boil all water.
    Reached 1 of 2 shelters in 3 rounds, by slot 15.

    REACHED  NEEDS  BATTERY  OUT AND BACK
    school   water  50%      base > school > base

    NOT REACHED  LAST HEARD
    island       never

    """)
}
