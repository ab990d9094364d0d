// The report of a roll call that a signal cuts short.
import unix
import server/scenarios { start_command, wait, write_file }
import ./field
import ./field_files { ridge_field }
import ./main { valley, with_tool }

test "an interrupted roll call reports the answers so far" with scenarios {
  (signal, exit_code) = each((unix.SignalKind.int, 130), (:term, 143), (:hup, 129))
  with_tool(() => {
    process = start_command("pair Evacuate --pace 1s")
    wait(8.5s)
    process.signal(signal)
    expect process.wait_for_exit(1s) == exit_code
    expect process.stdout() == """
      Bulletin 1: Evacuate
      Reached 1 of 2 shelters in 2 rounds, by slot 9.
      The roll call was interrupted.

      REACHED  NEEDS  BATTERY  OUT AND BACK
      school   water  99%      base > school > base

      NOT REACHED  LAST HEARD
      mill         at school in slot 6

      """
  })
}

type Tenths = Int where 1 <= it <= 2000  // of a second

test "every shelter is listed once, whenever the roll call is interrupted" (tenths: Tenths)
    with scenarios {
  roster = field.parse(valley).names[1..].sorted()
  with_tool(() => {
    process = start_command("valley Evacuate --pace 1s --tries 10")
    wait(100ms * tenths)
    process.signal(:term)
    expect process.wait_for_exit(1s) == 143
    lines = process.stdout().lines()
    expect lines[2] == "The roll call was interrupted."
    rows = lines[3..].filter(line => not line.is_empty() and not line.contains("REACHED"))
    expect rows.map(row => "{row.cut(' ').0}").sorted() == roster
  })
}

test "an interrupted roll call counts the turns of the round that's under way" with scenarios {
  // By slot 51, the ridge is down to 24.9%, and still has two turns to come.
  with_tool(() => {
    write_file("ridge", ridge_field(26))
    process = start_command("ridge Evacuate --pace 1s")
    wait(50.5s)
    process.signal(:int)
    expect process.wait_for_exit(1s) == 130
    expect process.stdout().lines()[1..8].join("\n") == """
      Reached 3 of 10 shelters in 3 rounds, by slot 42.
      The roll call was interrupted.

      REACHED  NEEDS   BATTERY  OUT AND BACK
      school   water   98-99%   base > school > base
      ridge    diesel  24-25%   base > ridge > school > base
      farm1    food    99%      base > ridge > farm1 > ridge > school > base
      """
  })
}

test "the hint comes under the line about an interruption" with scenarios {
  with_tool(() => {
    process = start_command("valley Evacuate --keep 90 --pace 1s")
    wait(45s)
    process.signal(:int)
    expect process.wait_for_exit(1s) == 130
    expect process.stdout().lines()[2..5].join("\n") == """
      The roll call was interrupted.
      --keep 90 is saving 2 batteries, so a lower --keep may reach more shelters.

      """
  })
}
