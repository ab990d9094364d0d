// The report's BATTERY column: its figures, and its marks.
import server/scenarios { run_command }
import ./field_files { field_file, names, ridge_field, shelter }
import ./main { expect_report, valley, with_tool }

test "batteries that have just been reported have one figure each" with scenarios {
  field = field_file(base_hears: "school", [
    shelter("school", "water", hears: "base mill", battery: 90),
    shelter("mill", "diesel", hears: "school", battery: 12),
  ])
  expect_report("", field, 0, """
    Bulletin 1: Boil all water.
    Reached 2 of 2 shelters in 2 rounds, by slot 13.

    REACHED  NEEDS   BATTERY  OUT AND BACK
    school   water   89%      base > school > base
    mill     diesel  11% low  base > school > mill > school > base

    """)
}

test "a battery has two figures only if they differ as whole percents" with scenarios {
  expect_report("", valley.utf8_lossy(), 1, """
    Bulletin 1: Boil all water.
    Reached 8 of 11 shelters in 11 rounds, by slot 194.

    REACHED  NEEDS          BATTERY  OUT AND BACK
    school   water for 120  87%      base > school > base
    mill     diesel         71%      base > school > mill > school > base
    farm     tarpaulins     57-58%   base > school > mill > farm > mill > school > base
    clinic   insulin, ice   82%      base > clinic > base
    chapel   40 blankets    67%      base > clinic > chapel > clinic > base
    harbor   a pump         53%      base > clinic > chapel > harbor > chapel > clinic > base
    lookout  nothing        43%      base > lookout > chapel > clinic > base
    library  baby formula   11% low  base > library > base

    NOT REACHED  LAST HEARD
    quarry       at library in slot 31, where the battery is too low to relay
    ferry        at harbor in slot 32
    island       never

    """)
}

test "a relay that goes on sending unheard is shown with all that it may have spent"
    with scenarios {
  // It really ends with 70.7%.
  expect_report("", ridge_field(80), 1, """
    Bulletin 1: Boil all water.
    Reached 3 of 10 shelters in 12 rounds, by slot 245.

    REACHED  NEEDS   BATTERY  OUT AND BACK
    school   water   90-99%   base > school > base
    ridge    diesel  70-79%   base > ridge > school > base
    farm1    food    98-99%   base > ridge > farm1 > ridge > school > base

    NOT REACHED  LAST HEARD
    farm2        at ridge in slot 24
    farm3        at ridge in slot 25
    farm4        at ridge in slot 26
    farm5        at ridge in slot 27
    farm6        at ridge in slot 28
    farm7        at ridge in slot 29
    farm8        at ridge in slot 30

    """)
}

test "a relay that has been used down to its reserve is shown as low" with scenarios {
  // The school starts with ten sends to spare. Its call signs and its answer take four.
  neighbors = ["a", "b", "c", "d", "e", "f"].map(name => shelter(name, "", hears: "school"))
  school = shelter("school", "", hears: "base {names(neighbors)}", battery: 21)
  field = field_file(base_hears: "school", neighbors + [school])
  with_tool(() => {
    stdout = run_command("- Evacuate", input: field).stdout
    expect stdout.contains("Reached 6 of 7") and stdout.contains("20% low")
    expect stdout.ends_with("where the battery is too low to relay\n")
  })
}

test "a relay that may have sunk to its reserve unheard is shown as maybe low" with scenarios {
  // It really ends with 19.8%.
  expect_report("", ridge_field(26), 1, """
    Bulletin 1: Boil all water.
    Reached 3 of 10 shelters in 13 rounds, by slot 198.

    REACHED  NEEDS   BATTERY           OUT AND BACK
    school   water   93-99%            base > school > base
    ridge    diesel  19-25% maybe low  base > ridge > school > base
    farm1    food    98-99%            base > ridge > farm1 > ridge > school > base

    NOT REACHED  LAST HEARD
    farm2        at ridge in slot 24, where the battery may be too low to relay
    farm3        at ridge in slot 25, where the battery may be too low to relay
    farm4        at ridge in slot 26, where the battery may be too low to relay
    farm5        at ridge in slot 27, where the battery may be too low to relay
    farm6        at ridge in slot 28, where the battery may be too low to relay
    farm7        at ridge in slot 29, where the battery may be too low to relay
    farm8        at ridge in slot 30, where the battery may be too low to relay

    """)
}

test "a battery that's known to be low can still have two figures" with scenarios {
  field = field_file(base_hears: "school:50", [
    shelter("school", "water", hears: "base mill", battery: 21),
    shelter("mill", "diesel", hears: "school:50 farm", battery: 21),
    shelter("farm", "rope", hears: "mill"),
  ])
  expect_report("--seed 7", field, 1, """
    Bulletin 1: Boil all water.
    Reached 1 of 3 shelters in 10 rounds, by slot 42.

    REACHED  NEEDS  BATTERY     OUT AND BACK
    school   water  19-20% low  base > school > base

    NOT REACHED  LAST HEARD
    mill         at school in slot 8, where the battery is too low to relay
    farm         never

    """)
}

test "a battery is compared with its reserve before it's rounded" with scenarios {
  field = field_file(base_hears: "school", [
    shelter("school", "water", hears: "base mill", battery: 21),
    shelter("mill", "diesel", hears: "school farm", battery: 21),
    shelter("farm", "rope", hears: ""),
  ])
  expect_report("", field, 1, """
    Bulletin 1: Boil all water.
    Reached 2 of 3 shelters in 9 rounds, by slot 40.

    REACHED  NEEDS   BATTERY        OUT AND BACK
    school   water   20% low        base > school > base
    mill     diesel  20% maybe low  base > school > mill > school > base

    NOT REACHED  LAST HEARD
    farm         at mill in slot 9, where the battery may be too low to relay

    """)
}

test "the lower figure stops at zero, which is at even the least reserve" with scenarios {
  field = field_file(base_hears: "school", [
    shelter("school", "water", hears: "base mill", battery: 2, reserve: 0, fails_at: 12),
    shelter("mill", "diesel", hears: "school"),
  ])
  expect_report("--tries 20", field, 1, """
    Bulletin 1: Boil all water.
    Reached 1 of 2 shelters in 45 rounds, by slot 113.

    REACHED  NEEDS  BATTERY         OUT AND BACK
    school   water  0-1% maybe low  base > school > base

    NOT REACHED  LAST HEARD
    mill         at school in slot 6, where the battery may be too low to relay

    """)
}
