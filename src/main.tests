// These tests run the real main on a simulated machine. This file has its input and output, and
// each main_*.tests has one other subject.
import server/scenarios { CommandResult, run_command, start_command }
import ./field_files { field_file, shelter }

pub const valley: [u8] = embed "../examples/valley.json"

pub const pair = field_file(base_hears: "school", [
  shelter("school", "water", hears: "base mill"),
  shelter("mill", "diesel", hears: "school", battery: 9),
])

pub fn with_tool(scene: fn()) {
  scenarios.run(
    main,
    autostart: false,
    files: [("pair", pair), ("valley", valley.utf8_lossy())],
    scene,
  )
}

pub fn expect_report(options: Str, field: Str, exit_code: u8, stdout: Str) {
  with_tool(() => {
    expect run_command("{options} - \"Boil all water.\"", input: field)
      == CommandResult { exit_code, stdout }
  })
}

test "the report has each shelter's answer" with scenarios {
  stdout = """
    Bulletin 7: Evacuate
    Reached 2 of 2 shelters in 2 rounds, by slot 13.

    REACHED  NEEDS   BATTERY  OUT AND BACK
    school   water   99%      base > school > base
    mill     diesel  8% low   base > school > mill > school > base

    """
  with_tool(() => {
    expect run_command("pair Evacuate --number 7") == CommandResult { stdout }
    expect run_command("- Evacuate --number 7", input: pair) == CommandResult { stdout }
  })
}

test "the log has every transmission" with scenarios {
  with_tool(() => {
    log = run_command("pair Evacuate --log").stderr
    expect log.lines()[5..].join("\n") == """
      slot 6: mill signs on; heard by school
      slot 7: base sends bulletin 1; heard by school
      slot 8: school answers bulletin 1; heard by base, mill
      slot 9: base sends bulletin 1; heard by school
      slot 10: school relays bulletin 1; heard by base, mill
      slot 11: mill answers bulletin 1; heard by school
      slot 12: school relays the answer of mill; heard by base, mill
      """
  })
}

test "a name can't forge a line of the report or the log" with scenarios {
  with_tool(() => {
    ran = run_command("- Evacuate --log", input: pair.replace("mill", `mill\nfarm`))
    expect ran.stdout.lines().size == 6 and ran.stderr.lines().size == 12
  })
}

test "a shelter's needs can't forge a line of the report" with scenarios {
  with_tool(() => {
    ran = run_command("- Evacuate", input: pair.replace("diesel", `\nfarm  nothing`))
    expect ran.stdout.lines().size == 6
  })
}

test "bad input is refused" with scenarios {
  with_tool(() => {
    expect run_command("x Evacuate") == CommandResult {
      exit_code: 2,
      stderr: "rollcall: can't read the field: \"x\": no such file or folder\n",
    }

    expect run_command("pair").exit_code == 2
    expect run_command("pair Evacuate --number 0").exit_code == 2
  })
}

test "a misspelled name is refused" with scenarios {
  field = field_file(base_hears: "school", [
    shelter("school", "water", hears: "base mil"),
    shelter("mill", "diesel", hears: "school"),
  ])
  with_tool(() => {
    expect run_command(`- "Boil all water."`, input: field) == CommandResult {
      exit_code: 2,
      stderr: "rollcall: can't read the field: \"school\" hears \"mil\", who isn't listed\n",
    }
  })
}

test "a report that can't be written is an error" with scenarios {
  with_tool(() => {
    process = start_command("pair Evacuate")
    process.close_output()
    expect process.wait_for_exit(1m) == 3
  })
}
