// These tests run the real main on a simulated machine.
import unix
import server/scenarios { CommandResult, run_command, start_command, wait, write_file }
import ./field_files { farms, field_file, names, outposts, ridge_field, school_field, shelter }

const farm = shelter("farm", "tents", hears: "school", battery: 80)

const valley: [u8] = embed "../examples/valley.json"

const pair = field_file(base_hears: "school", [
  shelter("school", "water", hears: "base mill"),
  shelter("mill", "diesel", hears: "school", battery: 9),
])

pub fn with_tool(scene: fn()) {
  scenarios.run(
    main,
    autostart: false,
    files: [("pair", pair), ("valley", valley.utf8_lossy())],
    scene,
  )
}

test "the report has each shelter's answer" with scenarios {
  stdout = """
    Bulletin 7: Evacuate
    Reached 2 of 2 shelters in 2 rounds, by slot 13.

    REACHED  NEEDS   BATTERY  OUT AND BACK
    school   water   99%      base > school > base
    mill     diesel  8% low   base > school > mill > school > base

    """
  with_tool(() => {
    expect run_command("pair Evacuate --number 7") == CommandResult { stdout }
    expect run_command("- Evacuate --number 7", input: pair) == CommandResult { stdout }
  })
}

test "the report says where each missing shelter was last heard" with scenarios {
  with_tool(() => {
    ran = run_command("valley Evacuate")
    expect ran.exit_code == 1
    expect ran.stdout.cut_text("NOT REACHED  LAST HEARD\n").1 == """
      quarry       at library in slot 31, where the battery is too low to relay
      ferry        at harbor in slot 32
      island       never

      """
  })
}

test "bad input is refused" with scenarios {
  with_tool(() => {
    expect run_command("x Evacuate") == CommandResult {
      exit_code: 2,
      stderr: "rollcall: can't read the field: \"x\": no such file or folder\n",
    }

    expect run_command("pair").exit_code == 2
    expect run_command("pair Evacuate --number 0").exit_code == 2
  })
}

test "a misspelled name is refused" with scenarios {
  field = field_file(base_hears: "school", [
    shelter("school", "water", hears: "base mil"),
    shelter("mill", "diesel", hears: "school"),
  ])
  with_tool(() => {
    expect run_command(`- "Boil all water."`, input: field) == CommandResult {
      exit_code: 2,
      stderr: "rollcall: can't read the field: \"school\" hears \"mil\", who isn't listed\n",
    }
  })
}

test "a shelter's needs can't forge a line of the report" with scenarios {
  with_tool(() => {
    ran = run_command("- Evacuate", input: pair.replace("diesel", `\nfarm  nothing`))
    expect ran.stdout.lines().size == 6
  })
}

test "a report that can't be written is an error" with scenarios {
  with_tool(() => {
    process = start_command("pair Evacuate")
    process.close_output()
    expect process.wait_for_exit(1m) == 3
  })
}

test "the log has every transmission" with scenarios {
  with_tool(() => {
    log = run_command("pair Evacuate --log").stderr
    expect log.lines()[5..].join("\n") == """
      slot 6: mill signs on; heard by school
      slot 7: base sends bulletin 1; heard by school
      slot 8: school answers bulletin 1; heard by base, mill
      slot 9: base sends bulletin 1; heard by school
      slot 10: school relays bulletin 1; heard by base, mill
      slot 11: mill answers bulletin 1; heard by school
      slot 12: school relays the answer of mill; heard by base, mill
      """
  })
}

test "an interrupted roll call reports the answers so far" with scenarios {
  (signal, exit_code) = each((unix.SignalKind.int, 130), (:term, 143), (:hup, 129))
  with_tool(() => {
    process = start_command("pair Evacuate --pace 1s")
    wait(8.5s)
    process.signal(signal)
    expect process.wait_for_exit(1s) == exit_code
    expect process.stdout() == """
      Bulletin 1: Evacuate
      Reached 1 of 2 shelters in 2 rounds, by slot 9.
      The roll call was interrupted.

      REACHED  NEEDS  BATTERY  OUT AND BACK
      school   water  99%      base > school > base

      NOT REACHED  LAST HEARD
      mill         at school in slot 6

      """
  })
}

test "a relay that has been used down to its reserve is shown as low" with scenarios {
  // The school starts with ten sends to spare. Its call signs and its answer take four.
  neighbors = ["a", "b", "c", "d", "e", "f"].map(name => shelter(name, "", hears: "school"))
  school = shelter("school", "", hears: "base {names(neighbors)}", battery: 21)
  field = field_file(base_hears: "school", neighbors + [school])
  with_tool(() => {
    stdout = run_command("- Evacuate", input: field).stdout
    expect stdout.contains("Reached 6 of 7") and stdout.contains("20% low")
    expect stdout.ends_with("where the battery is too low to relay\n")
  })
}

type Tenths = Int where 1 <= it <= 2000  // of a second

test "every shelter is listed once, whenever the roll call is interrupted" (tenths: Tenths)
    with scenarios {
  roster = field.parse(valley).names[1..].sorted()
  with_tool(() => {
    process = start_command("valley Evacuate --pace 1s --tries 10")
    wait(100ms * tenths)
    process.signal(:term)
    expect process.wait_for_exit(1s) == 143
    lines = process.stdout().lines()
    expect lines[2] == "The roll call was interrupted."
    rows = lines[3..].filter(line => not line.is_empty() and not line.contains("REACHED"))
    expect rows.map(row => "{row.cut(' ').0}").sorted() == roster
  })
}

test "a hopeless search takes as many tries as were asked for" with scenarios {
  // With no leads, a try is a search and a census.
  island = field_file(base_hears: "", [shelter("island", "", hears: "")])
  (option, rounds) = each(("", 6), ("--tries 1", 2), ("--tries 5", 10))
  with_tool(() => {
    ran = run_command("- Evacuate --log {option}", input: island)
    expect ran.exit_code == 1 and ran.stdout.contains("Reached 0 of 1 shelter in {rounds} rounds")
    expect ran.stderr.starts_with("slot 1: island signs on; heard by nobody\n")
  })
}

test "the help gives the limit on tries, and --tries has none of its own" with scenarios {
  with_tool(() => {
    expect run_command("--help").stdout.contains("N plus three at most")
    expect run_command("pair Evacuate --tries {Int.max_value()}").exit_code == 0
  })
}

test "the seed alone decides what a faint link loses" with scenarios {
  faint = pair.replace("100", "50")
  with_tool(() => {
    first = run_command("- Evacuate --log --seed 2", input: faint)
    expect run_command("- Evacuate --log --seed 2", input: faint) == first
    expect run_command("- Evacuate --log --seed 3", input: faint).stderr != first.stderr
  })
}

test "a name can't forge a line of the report or the log" with scenarios {
  with_tool(() => {
    ran = run_command("- Evacuate --log", input: pair.replace("mill", `mill\nfarm`))
    expect ran.stdout.lines().size == 6 and ran.stderr.lines().size == 12
  })
}

pub fn expect_report(options: Str, field: Str, exit_code: u8, stdout: Str) {
  with_tool(() => {
    expect run_command("{options} - \"Boil all water.\"", input: field)
      == CommandResult { exit_code, stdout }
  })
}

test "a relay that goes on sending unheard is shown with all that it may have spent"
    with scenarios {
  // It really ends with 70.7%.
  expect_report("", ridge_field(80), 1, """
    Bulletin 1: Boil all water.
    Reached 3 of 10 shelters in 12 rounds, by slot 245.

    REACHED  NEEDS   BATTERY  OUT AND BACK
    school   water   90-99%   base > school > base
    ridge    diesel  70-79%   base > ridge > school > base
    farm1    food    98-99%   base > ridge > farm1 > ridge > school > base

    NOT REACHED  LAST HEARD
    farm2        at ridge in slot 24
    farm3        at ridge in slot 25
    farm4        at ridge in slot 26
    farm5        at ridge in slot 27
    farm6        at ridge in slot 28
    farm7        at ridge in slot 29
    farm8        at ridge in slot 30

    """)
}

test "a relay that may have sunk to its reserve unheard is shown as maybe low" with scenarios {
  // It really ends with 19.8%.
  expect_report("", ridge_field(26), 1, """
    Bulletin 1: Boil all water.
    Reached 3 of 10 shelters in 13 rounds, by slot 198.

    REACHED  NEEDS   BATTERY           OUT AND BACK
    school   water   93-99%            base > school > base
    ridge    diesel  19-25% maybe low  base > ridge > school > base
    farm1    food    98-99%            base > ridge > farm1 > ridge > school > base

    NOT REACHED  LAST HEARD
    farm2        at ridge in slot 24, where the battery may be too low to relay
    farm3        at ridge in slot 25, where the battery may be too low to relay
    farm4        at ridge in slot 26, where the battery may be too low to relay
    farm5        at ridge in slot 27, where the battery may be too low to relay
    farm6        at ridge in slot 28, where the battery may be too low to relay
    farm7        at ridge in slot 29, where the battery may be too low to relay
    farm8        at ridge in slot 30, where the battery may be too low to relay

    """)
}

test "a battery has two figures only if they differ as whole percents" with scenarios {
  expect_report("", valley.utf8_lossy(), 1, """
    Bulletin 1: Boil all water.
    Reached 8 of 11 shelters in 11 rounds, by slot 194.

    REACHED  NEEDS          BATTERY  OUT AND BACK
    school   water for 120  87%      base > school > base
    mill     diesel         71%      base > school > mill > school > base
    farm     tarpaulins     57-58%   base > school > mill > farm > mill > school > base
    clinic   insulin, ice   82%      base > clinic > base
    chapel   40 blankets    67%      base > clinic > chapel > clinic > base
    harbor   a pump         53%      base > clinic > chapel > harbor > chapel > clinic > base
    lookout  nothing        43%      base > lookout > chapel > clinic > base
    library  baby formula   11% low  base > library > base

    NOT REACHED  LAST HEARD
    quarry       at library in slot 31, where the battery is too low to relay
    ferry        at harbor in slot 32
    island       never

    """)
}

test "batteries that have just been reported have one figure each" with scenarios {
  field = field_file(base_hears: "school", [
    shelter("school", "water", hears: "base mill", battery: 90),
    shelter("mill", "diesel", hears: "school", battery: 12),
  ])
  expect_report("", field, 0, """
    Bulletin 1: Boil all water.
    Reached 2 of 2 shelters in 2 rounds, by slot 13.

    REACHED  NEEDS   BATTERY  OUT AND BACK
    school   water   89%      base > school > base
    mill     diesel  11% low  base > school > mill > school > base

    """)
}

test "a battery that's known to be low can still have two figures" with scenarios {
  field = field_file(base_hears: "school:50", [
    shelter("school", "water", hears: "base mill", battery: 21),
    shelter("mill", "diesel", hears: "school:50 farm", battery: 21),
    shelter("farm", "rope", hears: "mill"),
  ])
  expect_report("--seed 7", field, 1, """
    Bulletin 1: Boil all water.
    Reached 1 of 3 shelters in 10 rounds, by slot 42.

    REACHED  NEEDS  BATTERY     OUT AND BACK
    school   water  19-20% low  base > school > base

    NOT REACHED  LAST HEARD
    mill         at school in slot 8, where the battery is too low to relay
    farm         never

    """)
}

test "a battery is compared with its reserve before it's rounded" with scenarios {
  field = field_file(base_hears: "school", [
    shelter("school", "water", hears: "base mill", battery: 21),
    shelter("mill", "diesel", hears: "school farm", battery: 21),
    shelter("farm", "rope", hears: ""),
  ])
  expect_report("", field, 1, """
    Bulletin 1: Boil all water.
    Reached 2 of 3 shelters in 9 rounds, by slot 40.

    REACHED  NEEDS   BATTERY        OUT AND BACK
    school   water   20% low        base > school > base
    mill     diesel  20% maybe low  base > school > mill > school > base

    NOT REACHED  LAST HEARD
    farm         at mill in slot 9, where the battery may be too low to relay

    """)
}

test "the lower figure stops at zero, which is at even the least reserve" with scenarios {
  field = field_file(base_hears: "school", [
    shelter("school", "water", hears: "base mill", battery: 2, reserve: 0, fails_at: 12),
    shelter("mill", "diesel", hears: "school"),
  ])
  expect_report("--tries 20", field, 1, """
    Bulletin 1: Boil all water.
    Reached 1 of 2 shelters in 45 rounds, by slot 113.

    REACHED  NEEDS  BATTERY         OUT AND BACK
    school   water  0-1% maybe low  base > school > base

    NOT REACHED  LAST HEARD
    mill         at school in slot 6, where the battery may be too low to relay

    """)
}

test "an interrupted roll call counts the turns of the round that's under way" with scenarios {
  // By slot 51, the ridge is down to 24.9%, and still has two turns to come.
  with_tool(() => {
    write_file("ridge", ridge_field(26))
    process = start_command("ridge Evacuate --pace 1s")
    wait(50.5s)
    process.signal(:int)
    expect process.wait_for_exit(1s) == 130
    expect process.stdout().lines()[1..8].join("\n") == """
      Reached 3 of 10 shelters in 3 rounds, by slot 42.
      The roll call was interrupted.

      REACHED  NEEDS   BATTERY  OUT AND BACK
      school   water   98-99%   base > school > base
      ridge    diesel  24-25%   base > ridge > school > base
      farm1    food    99%      base > ridge > farm1 > ridge > school > base
      """
  })
}

test "six answers take two bundles of up to four" with scenarios {
  expect_report("--bundle 4", school_field(farms(6)), 0, """
    Bulletin 1: Boil all water.
    Reached 7 of 7 shelters in 2 rounds, by slot 34.

    REACHED  NEEDS    BATTERY  OUT AND BACK
    school   water    99%      base > school > base
    farm1    2 tents  99%      base > school > farm1 > school > base
    farm2    3 tents  99%      base > school > farm2 > school > base
    farm3    4 tents  99%      base > school > farm3 > school > base
    farm4    5 tents  99%      base > school > farm4 > school > base
    farm5    6 tents  99%      base > school > farm5 > school > base
    farm6    7 tents  99%      base > school > farm6 > school > base

    """)
}

test "bundles are repacked at each relay" with scenarios {
  relays = [
    shelter("school", "water", hears: "base mill barn"),
    shelter("mill", "diesel", hears: "school farm1 farm2 farm3"),
    shelter("barn", "hay", hears: "school hut1 hut2 hut3"),
  ]
  beyond = outposts("farm", 3, "tents", hears: "mill") + outposts("hut", 3, "stoves", hears: "barn")
  field = field_file(base_hears: "school", relays + beyond)
  expect_report("--bundle 8", field, 0, """
    Bulletin 1: Boil all water.
    Reached 9 of 9 shelters in 3 rounds, by slot 45.

    REACHED  NEEDS     BATTERY  OUT AND BACK
    school   water     99%      base > school > base
    mill     diesel    99%      base > school > mill > school > base
    barn     hay       99%      base > school > barn > school > base
    farm1    2 tents   99%      base > school > mill > farm1 > mill > school > base
    farm2    3 tents   99%      base > school > mill > farm2 > mill > school > base
    farm3    4 tents   99%      base > school > mill > farm3 > mill > school > base
    hut1     2 stoves  99%      base > school > barn > hut1 > barn > school > base
    hut2     3 stoves  99%      base > school > barn > hut2 > barn > school > base
    hut3     4 stoves  99%      base > school > barn > hut3 > barn > school > base

    """)
}

test "a relay with 0.5% to spare carries ten answers in bundles of two" with scenarios {
  expect_report("--bundle 2", school_field(farms(10), battery: 21), 0, """
    Bulletin 1: Boil all water.
    Reached 11 of 11 shelters in 2 rounds, by slot 53.

    REACHED  NEEDS     BATTERY  OUT AND BACK
    school   water     20% low  base > school > base
    farm1    2 tents   99%      base > school > farm1 > school > base
    farm2    3 tents   99%      base > school > farm2 > school > base
    farm3    4 tents   99%      base > school > farm3 > school > base
    farm4    5 tents   99%      base > school > farm4 > school > base
    farm5    6 tents   99%      base > school > farm5 > school > base
    farm6    7 tents   99%      base > school > farm6 > school > base
    farm7    8 tents   99%      base > school > farm7 > school > base
    farm8    9 tents   99%      base > school > farm8 > school > base
    farm9    10 tents  99%      base > school > farm9 > school > base
    farm10   11 tents  99%      base > school > farm10 > school > base

    """)
}

test "a lost answer doesn't hold up the rest of its bundle" with scenarios {
  var beyond = farms(4)
  beyond[1].fails_at = 16
  expect_report("--bundle 4 --tries 1", school_field(beyond), 1, """
    Bulletin 1: Boil all water.
    Reached 4 of 5 shelters in 5 rounds, by slot 48.

    REACHED  NEEDS    BATTERY  OUT AND BACK
    school   water    98%      base > school > base
    farm1    2 tents  99%      base > school > farm1 > school > base
    farm3    4 tents  99%      base > school > farm3 > school > base
    farm4    5 tents  99%      base > school > farm4 > school > base

    NOT REACHED  LAST HEARD
    farm2        at school in slot 13

    """)
}

test "each answer in a bundle keeps its own needs, battery and path" with scenarios {
  field = field_file(base_hears: "school", [
    shelter("school", "water", hears: "base lookout farm clinic"),
    shelter("lookout", "rope", hears: "base", battery: 45),
    shelter("farm", "tarpaulins", hears: "school", battery: 12),
    shelter("clinic", "insulin", hears: "school", battery: 70, old_answer: "nothing yet"),
  ])
  stdout = """
    Bulletin 1: Boil all water.
    Reached 4 of 4 shelters in 2 rounds, by slot 21.

    REACHED  NEEDS       BATTERY  OUT AND BACK
    school   water       99%      base > school > base
    lookout  rope        44%      base > lookout > school > base
    farm     tarpaulins  11% low  base > school > farm > school > base
    clinic   insulin     69%      base > school > clinic > school > base

    """
  with_tool(() => {
    ran = run_command("--bundle 3 --log - \"Boil all water.\"", input: field)
    expect ran.exit_code == 0 and ran.stdout == stdout
    expect ran.stderr.ends_with(
      "slot 20: school relays the answers of lookout, farm, clinic; heard by base, farm, clinic\n"
    )
  })
}

test "a radio at its reserve carries no bundle" with scenarios {
  expect_report("--bundle 8", school_field(farms(3), battery: 20), 1, """
    Bulletin 1: Boil all water.
    Reached 1 of 4 shelters in 7 rounds, by slot 30.

    REACHED  NEEDS  BATTERY  OUT AND BACK
    school   water  19% low  base > school > base

    NOT REACHED  LAST HEARD
    farm1        at school in slot 10, where the battery is too low to relay
    farm2        at school in slot 11, where the battery is too low to relay
    farm3        at school in slot 12, where the battery is too low to relay

    """)
}

test "at --bundle 1, each answer costs its relay a send" with scenarios {
  expect_report(each("--bundle 1", ""), school_field(farms(10), battery: 21), 1, """
    Bulletin 1: Boil all water.
    Reached 6 of 11 shelters in 8 rounds, by slot 69.

    REACHED  NEEDS    BATTERY  OUT AND BACK
    school   water    20% low  base > school > base
    farm1    2 tents  99%      base > school > farm1 > school > base
    farm2    3 tents  99%      base > school > farm2 > school > base
    farm3    4 tents  99%      base > school > farm3 > school > base
    farm4    5 tents  99%      base > school > farm4 > school > base
    farm5    6 tents  99%      base > school > farm5 > school > base

    NOT REACHED  LAST HEARD
    farm6        at school in slot 29, where the battery is too low to relay
    farm7        at school in slot 30, where the battery is too low to relay
    farm8        at school in slot 31, where the battery is too low to relay
    farm9        at school in slot 32, where the battery is too low to relay
    farm10       at school in slot 33, where the battery is too low to relay

    """)
}

test "a bundle size has to be a whole number, and at least 1" with scenarios {
  size = each("0", "-1", "1.5", "many")
  with_tool(() => {
    ran = run_command("--bundle {size} - Evacuate", input: school_field(farms(6)))
    expect ran.exit_code == 2 and ran.stdout == "" and ran.stderr.contains("--bundle")
  })
}

test "a bundle size has no upper limit" with scenarios {
  with_tool(() => {
    ran = run_command("--bundle {Int.max_value()} - Evacuate", input: school_field(farms(6)))
    expect ran.stdout.contains("Reached 7 of 7 shelters in 2 rounds, by slot 33.")
  })
}

test "a radio with more than --keep still relays" with scenarios {
  expect_report("--keep 50", school_field([farm], battery: 70), 0, """
    Bulletin 1: Boil all water.
    Reached 2 of 2 shelters in 2 rounds, by slot 13.

    REACHED  NEEDS  BATTERY  OUT AND BACK
    school   water  69%      base > school > base
    farm     tents  79%      base > school > farm > school > base

    """)
}

test "a radio with less than --keep is routed round, and isn't marked low" with scenarios {
  field = field_file(base_hears: "school clinic", [
    shelter("school", "water", hears: "base farm", battery: 48),
    shelter("clinic", "ice", hears: "base chapel", battery: 60),
    shelter("chapel", "blankets", hears: "clinic farm", battery: 60),
    shelter("farm", "tents", hears: "school chapel", battery: 80),
  ])
  expect_report("--keep 50", field, 0, """
    Bulletin 1: Boil all water.
    Reached 4 of 4 shelters in 3 rounds, by slot 26.

    REACHED  NEEDS     BATTERY  OUT AND BACK
    school   water     47%      base > school > base
    clinic   ice       59%      base > clinic > base
    chapel   blankets  59%      base > clinic > chapel > clinic > base
    farm     tents     79%      base > clinic > chapel > farm > chapel > clinic > base

    """)
}

test "bundles carry more answers on the charge above --keep" with scenarios {
  expect_report("--keep 50 --bundle 4", school_field(farms(8), battery: 51), 0, """
    Bulletin 1: Boil all water.
    Reached 9 of 9 shelters in 2 rounds, by slot 42.

    REACHED  NEEDS    BATTERY  OUT AND BACK
    school   water    50%      base > school > base
    farm1    2 tents  99%      base > school > farm1 > school > base
    farm2    3 tents  99%      base > school > farm2 > school > base
    farm3    4 tents  99%      base > school > farm3 > school > base
    farm4    5 tents  99%      base > school > farm4 > school > base
    farm5    6 tents  99%      base > school > farm5 > school > base
    farm6    7 tents  99%      base > school > farm6 > school > base
    farm7    8 tents  99%      base > school > farm7 > school > base
    farm8    9 tents  99%      base > school > farm8 > school > base

    """)
}

test "a --keep that's no higher than the reserves changes nothing" with scenarios {
  // The school has more answers to carry than its reserve allows.
  field = school_field(farms(10), battery: 21)
  keep = each(0, 10, 20)
  with_tool(() => {
    expect run_command("--keep {keep} --log - Evacuate", input: field)
      == run_command("--log - Evacuate", input: field)
  })
}

test "--keep has to be a whole percentage" with scenarios {
  keep = each("101", "half", "-1", "50.5", "50%", `""`)
  with_tool(() => {
    ran = run_command("--keep {keep} - Evacuate", input: school_field([farm], battery: 70))
    expect ran.exit_code == 2 and ran.stdout == "" and ran.stderr.contains("--keep")
  })
}

test "the report tells a battery that's being saved from one that's low" with scenarios {
  field = field_file(base_hears: "school library", [
    shelter("school", "water", hears: "base farm", battery: 45),
    shelter("farm", "tents", hears: "school", battery: 80),
    shelter("library", "formula", hears: "base quarry", battery: 12),
    shelter("quarry", "a stretcher", hears: "library", battery: 80),
  ])
  expect_report("--keep 50", field, 1, """
    Bulletin 1: Boil all water.
    Reached 2 of 4 shelters in 7 rounds, by slot 28.
    --keep 50 is saving 1 battery, so a lower --keep may reach more shelters.

    REACHED  NEEDS    BATTERY  OUT AND BACK
    school   water    44%      base > school > base
    library  formula  11% low  base > library > base

    NOT REACHED  LAST HEARD
    farm         at school in slot 10, where the battery is being saved
    quarry       at library in slot 12, where the battery is too low to relay

    """)
}

test "a relay is used down to exactly --keep, and is then being saved" with scenarios {
  expect_report("--keep 50", school_field(farms(8), battery: 51), 1, """
    Bulletin 1: Boil all water.
    Reached 6 of 9 shelters in 8 rounds, by slot 57.
    --keep 50 is saving 1 battery, so a lower --keep may reach more shelters.

    REACHED  NEEDS    BATTERY  OUT AND BACK
    school   water    50%      base > school > base
    farm1    2 tents  99%      base > school > farm1 > school > base
    farm2    3 tents  99%      base > school > farm2 > school > base
    farm3    4 tents  99%      base > school > farm3 > school > base
    farm4    5 tents  99%      base > school > farm4 > school > base
    farm5    6 tents  99%      base > school > farm5 > school > base

    NOT REACHED  LAST HEARD
    farm6        at school in slot 25, where the battery is being saved
    farm7        at school in slot 26, where the battery is being saved
    farm8        at school in slot 27, where the battery is being saved

    """)
}

test "at --keep 100, nobody relays" with scenarios {
  expect_report("--keep 100", school_field([farm], battery: 100), 1, """
    Bulletin 1: Boil all water.
    Reached 1 of 2 shelters in 7 rounds, by slot 18.
    --keep 100 is saving 1 battery, so a lower --keep may reach more shelters.

    REACHED  NEEDS  BATTERY  OUT AND BACK
    school   water  99%      base > school > base

    NOT REACHED  LAST HEARD
    farm         at school in slot 6, where the battery is being saved

    """)
}

test "it's the lower figure, before rounding, that shows a battery is being saved" with scenarios {
  // The ridge was last heard with over 75%. The harbor ends with a little over 53%.
  with_tool(() => {
    ridge = run_command("--keep 75 - Evacuate", input: ridge_field(80)).stdout
    expect ridge.contains("74-79%  ")
    expect ridge.ends_with("at ridge in slot 30, where the battery is being saved\n")

    harbor = run_command("--keep 53 valley Evacuate").stdout
    expect harbor.contains("a pump         53%  ") and harbor.contains("at harbor in slot 32\n")
  })
}

test "the hint is given though the missing shelter's own line blames a low battery" with scenarios {
  field = field_file(base_hears: "school mill", [
    shelter("mill", "diesel", hears: "base farm", battery: 15),
    shelter("school", "water", hears: "base farm", battery: 45),
    shelter("farm", "tents", hears: "school mill", battery: 100),
  ])
  expect_report("--keep 50", field, 1, """
    Bulletin 1: Boil all water.
    Reached 2 of 3 shelters in 7 rounds, by slot 22.
    --keep 50 is saving 1 battery, so a lower --keep may reach more shelters.

    REACHED  NEEDS   BATTERY  OUT AND BACK
    mill     diesel  14% low  base > mill > base
    school   water   44%      base > school > base

    NOT REACHED  LAST HEARD
    farm         at mill in slot 9, where the battery is too low to relay

    """)
}

test "the hint counts every battery that's being saved, whomever it hears" with scenarios {
  field = field_file(base_hears: "school clinic", [
    shelter("school", "water", hears: "base mill", battery: 45),
    shelter("mill", "diesel", hears: "school farm", battery: 90),
    shelter("farm", "tents", hears: "mill", battery: 80),
    shelter("clinic", "ice", hears: "base", battery: 30),
  ])
  expect_report("--keep 50", field, 1, """
    Bulletin 1: Boil all water.
    Reached 2 of 4 shelters in 7 rounds, by slot 28.
    --keep 50 is saving 2 batteries, so a lower --keep may reach more shelters.

    REACHED  NEEDS  BATTERY  OUT AND BACK
    school   water  44%      base > school > base
    clinic   ice    29%      base > clinic > base

    NOT REACHED  LAST HEARD
    mill         at school in slot 10, where the battery is being saved
    farm         never

    """)
}

test "the hint leaves out a battery that's low, by its own reserve" with scenarios {
  field = field_file(base_hears: "school clinic library", [
    shelter("school", "water", hears: "base farm", battery: 65),
    shelter("farm", "tents", hears: "school", battery: 80),
    shelter("clinic", "ice", hears: "base", battery: 55, reserve: 60),
    shelter("library", "formula", hears: "base", battery: 12),
  ])
  expect_report("--keep 70 --bundle 8", field, 1, """
    Bulletin 1: Boil all water.
    Reached 3 of 4 shelters in 7 rounds, by slot 26.
    --keep 70 is saving 1 battery, so a lower --keep may reach more shelters.

    REACHED  NEEDS    BATTERY  OUT AND BACK
    school   water    64%      base > school > base
    clinic   ice      54% low  base > clinic > base
    library  formula  11% low  base > library > base

    NOT REACHED  LAST HEARD
    farm         at school in slot 10, where the battery is being saved

    """)
}

test "there's no hint if no battery is being saved" with scenarios {
  field = field_file(base_hears: "school library", [
    shelter("school", "water", hears: "base", battery: 90),
    shelter("library", "formula", hears: "base quarry", battery: 12),
    shelter("quarry", "a stretcher", hears: "library", battery: 80),
  ])
  expect_report("--keep 50", field, 1, """
    Bulletin 1: Boil all water.
    Reached 2 of 3 shelters in 7 rounds, by slot 31.

    REACHED  NEEDS    BATTERY  OUT AND BACK
    school   water    88%      base > school > base
    library  formula  11% low  base > library > base

    NOT REACHED  LAST HEARD
    quarry       at library in slot 9, where the battery is too low to relay

    """)
}

test "there's no hint if nobody is missing" with scenarios {
  field = field_file(base_hears: "school clinic", [
    shelter("school", "water", hears: "base", battery: 45),
    shelter("clinic", "ice", hears: "base", battery: 30),
  ])
  expect_report("--keep 50", field, 0, """
    Bulletin 1: Boil all water.
    Reached 2 of 2 shelters in 1 round, by slot 10.

    REACHED  NEEDS  BATTERY  OUT AND BACK
    school   water  44%      base > school > base
    clinic   ice    29%      base > clinic > base

    """)
}

test "there's no hint for a battery that's above --keep before rounding" with scenarios {
  field = field_file(base_hears: "school", [
    shelter("school", "water", hears: "base", battery: 51),
    shelter("island", "a boat", hears: "", battery: 95),
  ])
  expect_report("--keep 50 --tries 1", field, 1, """
    Bulletin 1: Boil all water.
    Reached 1 of 2 shelters in 3 rounds, by slot 15.

    REACHED  NEEDS  BATTERY  OUT AND BACK
    school   water  50%      base > school > base

    NOT REACHED  LAST HEARD
    island       never

    """)
}

test "the hint is given even if a lower --keep wouldn't help" with scenarios {
  field = field_file(base_hears: "school", [
    shelter("school", "water", hears: "base", battery: 45),
    shelter("island", "a boat", hears: "", battery: 95),
  ])
  expect_report("--keep 50", field, 1, """
    Bulletin 1: Boil all water.
    Reached 1 of 2 shelters in 7 rounds, by slot 18.
    --keep 50 is saving 1 battery, so a lower --keep may reach more shelters.

    REACHED  NEEDS  BATTERY  OUT AND BACK
    school   water  44%      base > school > base

    NOT REACHED  LAST HEARD
    island       never

    """)
}

test "the hint comes under the line about an interruption" with scenarios {
  with_tool(() => {
    process = start_command("valley Evacuate --keep 90 --pace 1s")
    wait(45s)
    process.signal(:int)
    expect process.wait_for_exit(1s) == 130
    expect process.stdout().lines()[2..5].join("\n") == """
      The roll call was interrupted.
      --keep 90 is saving 2 batteries, so a lower --keep may reach more shelters.

      """
  })
}
