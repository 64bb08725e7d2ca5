// These tests run the real main on a simulated machine.
import server/scenarios { CommandResult, run_command, start_command }

const home: [u8] = embed "../examples/home.txt"
const home_report: [u8] = embed "../examples/home.out"
const conflict: [u8] = embed "../examples/conflict.txt"
const conflict_report: [u8] = embed "../examples/conflict.out"

fn with_tool(scene: fn()) {
  scenarios.run(main, autostart: false, files: [("home", home), ("conflict", conflict)], scene)
}

test "a finished sketch exits with 0, from a file or from standard input" with scenarios {
  with_tool(() => {
    expected = CommandResult { stdout: home_report.utf8_lossy() }
    expect run_command("home") == expected
    expect run_command("", input: home.utf8_lossy()) == expected
    expect run_command("-", input: home.utf8_lossy()) == expected
  })
}

test "a conflict exits with 1" with scenarios {
  with_tool(() => {
    expect run_command("conflict")
      == CommandResult { exit_code: 1, stdout: conflict_report.utf8_lossy() }
  })
}

test "it does so even if every section has its area" with scenarios {
  with_tool(() => {
    outcome = run_command("", input: """
       +---10---+-----7-----+
      9| HOUSE  | COURTYARD |
       +--------+-----8-----+
      """)
    expect outcome.exit_code == 1 and outcome.stdout.contains("  house          90.00")
  })
}

// Runs the tool on the home, with one change to it.
fn run_changed(from: Str, to: Str) -> CommandResult {
  run_command("", input: home.utf8_lossy().replace(from, to))
}

test "so does a missing label, or a missing length that an area needs" with scenarios {
  with_tool(() => {
    unlabeled = run_changed("PORCH", "PORHC")
    expect unlabeled.exit_code == 1 and unlabeled.stdout.contains("[3] PORHC needs a use")
    expect unlabeled.stdout.contains("  unlabeled        128.00            128.00\n")

    unmeasured = run_changed("| 8", "|")
    expect unmeasured.exit_code == 1
    expect unmeasured.stdout.contains("  F-J  left of [3] PORCH  starts at line 9, column 11\n")

    unplaced = run_changed("12", "  ")
    expect unplaced.exit_code == 0 and unplaced.stdout.contains("No area depends on these")
  })
}

test "an overall length is used, and listed" with scenarios {
  with_tool(() => {
    text =
      home.utf8_lossy().replace("20'6\"", "").replace("+------------+\n  ", "+-61 overall-+\n  ")
    overall = run_command("", input: text)
    expect overall.exit_code == 0 and overall.stdout.contains("  garage        462.00")
    expect overall.stdout.contains("  E-I  61'  overall  ")
  })
}

test "one that's in a conflict isn't given as its side's length" with scenarios {
  with_tool(() => {
    text = "+--40 overall--+--+\n|              |  |\n+--41 overall--+--+\n"
    expect run_command("", input: text).stdout.contains("  A-C  conflict  overall  ")
  })
}

test "each kind of conflict is explained" with scenarios {
  with_tool(() => {
    expect run_changed("16", "30").stdout
      .contains("A-B = 40' leaves no room for G-H beside E-F + J-K = 42'.")
    expect run_changed("22", "30").stdout
      .contains("A-E = 30' leaves no room for B-C beside D-I = 30'.")
    notched = " +-+   +-+\n | |   | |\n9| |9  | |\n | |   | |\n | +---+ |\n +-------+\n"
    expect run_command("", input: notched).stdout.contains("These make walls run into each other")
  })
}

test "conflicts that share a measurement are shown as one, and others apart" with scenarios {
  with_tool(() => {
    text = "+--40--+--7--+\n+--40--+-----+\n+--41--+--8--+\n"
    blocks = run_command("", input: text).stdout
      .split_text("\n\n")
      .filter(block => block.starts_with("CONFLICT"))
    expect blocks.map(block => block.count(", column ")).sorted() == [2, 3]
  })
}

test "a conflict's explanation isn't repeated" with scenarios {
  with_tool(() => {
    // Each 9 on the left is a conflict with the one in the notch, for the same two walls.
    notched = " +-+   +-+\n9| |   | |\n9| |9  | |\n | |   | |\n | +---+ |\n +-------+\n"
    expect run_command("", input: notched).stdout.count("These make walls run into each other") == 1
  })
}

test "a sketch with too many conflicts to sort out gives no areas" {
  drawn = sketch.read(conflict.utf8_lossy())
  text = report.write(drawn, survey.make(drawn.plan, drawn.measurements, 1), 80)
  expect text.starts_with("NO AREAS") and text.contains("CONFLICT") and not text.contains("240")
}

test "a sketch that can't be read exits with 2" with scenarios {
  with_tool(() => {
    expect run_changed("20'6\"", "20.33") == CommandResult {
      exit_code: 2,
      stderr: "floor-area: line 4, column 29: 20.33 isn't a whole number of inches. Write feet and inches, as in 24'4\"\n",
    }

    expect run_command("x")
      == CommandResult { exit_code: 2, stderr: "floor-area: \"x\": no such file or folder\n" }
    expect run_command("", input: "").exit_code == 2
    expect run_command("--help").stdout.contains("usage")
  })
}

test "a reader that goes away ends the tool with 141" with scenarios {
  with_tool(() => {
    process = start_command("home")
    process.close_output()
    expect process.wait_for_exit(1m) == 141
  })
}

// The characters that mean something in a sketch, and a few that don't.
const keys = "+-|+-|    0129'\".#\n\tXé"

test "a damaged sketch is refused or surveyed, without a panic" (
  edits: List<(u16, u8)>,
  width: Width,
) {
  var chars = home.utf8_lossy().char_list()
  for (position, key) in edits.first_items(3) {
    chars[Int(position) % chars.size] = keys.char_list()[Int(key) % keys.char_count()]
  }

  var text = ""
  for char in chars { text.push_char(char) }
  drawn = sketch.read(text) catch _ { return }
  expect report.write(drawn, survey.make(drawn.plan, drawn.measurements, 1000), width)
    .starts_with("AREAS")
}

const levels: [u8] = embed "../examples/levels.txt"
const levels_report: [u8] = embed "../examples/levels.out"

test "TWO LEVELS, 2 ST. and TWO-STORIED are two floors" with scenarios {
  with_tool(() => {
    expect run_command("", input: levels.utf8_lossy())
      == CommandResult { stdout: levels_report.utf8_lossy() }
  })
}

// Runs the tool on a 40 by 30 house, with more lettering at line 5, column 7.
fn run_house(lettering: Str) -> CommandResult {
  run_command("", input: """
                   40
       +------------------------+
       |                        |
    30 |  HOUSE                 |
       |  {lettering.pad_end(22)}|
       |                        |
       +------------------------+
    """)
}

fn expect_refusal(outcome: CommandResult, message: Str) {
  expect outcome == CommandResult { exit_code: 2, stderr: "floor-area: {message}\n" }
}

test "a house with levels that aren't counted is refused" with scenarios {
  with_tool(() => {
    advice = "isn't a count of floors. Write one as 2 FLOORS, TWO-STORY or 1 1/2 STORY. "
      + "If the floors vary, draw each part as its own section"
    expect_refusal(run_house("BI-LEVEL"), "line 5, column 7: BI-LEVEL {advice}")
    expect_refusal(run_house("SPLIT LEVEL"), "line 5, column 13: LEVEL {advice}")
  })
}

test "a ONE & TWO STORY house is refused" with scenarios {
  with_tool(() => {
    expect_refusal(
      run_house("ONE & TWO STORY"),
      "line 5, column 13: TWO STORY is one of several counts. Draw each part as its own section",
    )
  })
}

const beside_a_word = "If it's a wall's length, add a second space and drop any dash between them. "
  + "Otherwise move it to a note, after a # at the end of a line"

test "a door's width or a ceiling's height isn't a wall's length" with scenarios {
  with_tool(() => {
    garage = run_command("", input: """
         +----------------+
         |                |
         |     GARAGE     |
      22 |                |
         |    16' DOOR    |
         +----------------+
      """)
    expect_refusal(garage, "line 5, column 9: 16' is one space from DOOR. {beside_a_word}")

    house = run_command("", input: """
         +----------------------+
         |                      |
      30 |        HOUSE         |
         |                      |
         |     CEILING: 9'      |
         +----------------------+
      """)
    expect_refusal(house, "line 5, column 19: 9' is one space from CEILING. {beside_a_word}")
  })
}

test "no message advises a foot mark, which would be refused too" with scenarios {
  with_tool(() => {
    expect_refusal(
      run_house("BEDROOM 2"),
      "line 5, column 15: 2 is one space from BEDROOM. {beside_a_word}",
    )
    expect_refusal(
      run_house("2 CAR"),
      "line 5, column 7: 2 CAR isn't in a garage or a carport. If 2 is a wall's length, "
        + "add a second space. Otherwise write 2-CAR, or move it to a note",
    )
  })
}

const two_car: [u8] = embed "../examples/two-car.txt"
const two_car_report: [u8] = embed "../examples/two-car.out"

test "2 CAR GARAGE is a label, and a length may be two spaces from a word" with scenarios {
  with_tool(() => {
    expect run_command("", input: two_car.utf8_lossy())
      == CommandResult { stdout: two_car_report.utf8_lossy() }
  })
}

test "the inches in 24' 6 don't become another wall" with scenarios {
  with_tool(() => {
    house = run_command("", input: """
         +----------------+
         |                |
         |     HOUSE      |
         |                |
         |          24' 6 |
         +----------------+
      """)
    expect_refusal(
      house,
      "line 5, column 15: 24' is one space from 6. If they're feet and inches, write both marks, "
        + "as in 24'6\". Otherwise add a second space and drop any dash between them",
    )
  })
}

const pool_house: [u8] = embed "../examples/pool-house.txt"
const pool_house_report: [u8] = embed "../examples/pool-house.out"

test "a pool house is an outbuilding, and not living space" with scenarios {
  with_tool(() => {
    expect run_command("", input: pool_house.utf8_lossy())
      == CommandResult { stdout: pool_house_report.utf8_lossy() }
  })
}

test "part floors are counted, but only in quarters" with scenarios {
  with_tool(() => {
    house = run_house("1 3/4 STORY")
    expect house.exit_code == 0
      and house.stdout.contains("  house       1,200.00          2,100.00\n")
    expect house.stdout.contains("  [1] HOUSE  house    1.75      1,200.00       172,800\n")
    expect_refusal(
      run_house("1 1/3 STORY"),
      "line 5, column 7: 1 1/3 STORY isn't a number of floors from 0.25 to 999, in whole quarters",
    )
  })
}

const bonus_room: [u8] = embed "../examples/bonus-room.txt"
const bonus_room_report: [u8] = embed "../examples/bonus-room.out"

test "a layer with no use is unlabeled, and exits with 1" with scenarios {
  with_tool(() => {
    expect run_command("", input: bonus_room.utf8_lossy())
      == CommandResult { exit_code: 1, stdout: bonus_room_report.utf8_lossy() }

    upstairs = run_house("OVER SHOP OVER GARAGE")
    expect upstairs.exit_code == 1 and upstairs.stdout.contains("on each side of OVER.")
    expect run_house("OVER SLAB").exit_code == 0
  })
}

const layers: [u8] = embed "../examples/layers.txt"
const layers_report: [u8] = embed "../examples/layers.out"
const part_floors: [u8] = embed "../examples/part-floors.txt"
const part_floors_report: [u8] = embed "../examples/part-floors.out"

test "each layer is counted under its own use" with scenarios {
  with_tool(() => {
    expect run_command("", input: layers.utf8_lossy())
      == CommandResult { stdout: layers_report.utf8_lossy() }
    expect run_command("", input: part_floors.utf8_lossy())
      == CommandResult { stdout: part_floors_report.utf8_lossy() }
  })
}

const undivided: [u8] = embed "../examples/undivided.txt"
const undivided_report: [u8] = embed "../examples/undivided.out"

test "living space that spans two sections is totaled without the wall between them"
    with scenarios {
  with_tool(() => {
    expect run_command("", input: undivided.utf8_lossy())
      == CommandResult { exit_code: 1, stdout: undivided_report.utf8_lossy() }
  })
}

// Runs the tool on a 40 by 30 outline, with its whole label at line 4, column 8.
fn run_label(label: Str) -> CommandResult {
  run_command("", input: """
                        40
       +----------------------------------+
       |                                  |
    30 |   {label.pad_end(31)}|
       |                                  |
       +----------------------------------+
    """)
}

test "floors that can't be counted as they're lettered are refused" with scenarios {
  with_tool(() => {
    expect_refusal(
      run_label("HOUSE OVER BSMT OVER GARAGE"),
      "line 4, column 19: BSMT has to be the lowest layer, since it's a basement",
    )
    expect_refusal(
      run_label("HOUSE WITH BASEMENT"),
      "line 4, column 19: BASEMENT gives this section a second use. Is a wall missing? "
        + "If one is above the other, write OVER between them",
    )
    expect_refusal(
      run_label("HOUSE OVER PARTIAL BASEMENT"),
      "line 4, column 19: PARTIAL can't be counted. Write a count such as 1 1/2 STORY, "
        + "or draw that part as its own section",
    )
    expect_refusal(
      run_label("HOUSE 1 1/3 STORY"),
      "line 4, column 14: 1 1/3 STORY isn't a number of floors from 0.25 to 999, in whole quarters",
    )
  })
}

const tenths: [u8] = embed "../examples/tenths.txt"
const tenths_report: [u8] = embed "../examples/tenths.out"
const tenths_mixed: [u8] = embed "../examples/tenths-mixed.txt"
const tenths_mixed_report: [u8] = embed "../examples/tenths-mixed.out"
const tenths_overall: [u8] = embed "../examples/tenths-overall.txt"
const tenths_overall_report: [u8] = embed "../examples/tenths-overall.out"
const tenths_shed: [u8] = embed "../examples/tenths-shed.txt"
const tenths_shed_report: [u8] = embed "../examples/tenths-shed.out"
const tenths_conflict: [u8] = embed "../examples/tenths-conflict.txt"
const tenths_conflict_report: [u8] = embed "../examples/tenths-conflict.out"

fn expect_report(typed: [u8], printed: [u8], exit_code: u8 = 0) {
  expect run_command("", input: typed.utf8_lossy())
    == CommandResult { exit_code, stdout: printed.utf8_lossy() }
}

test "tenths of a foot may be typed wherever another length may" with scenarios {
  with_tool(() => {
    expect_report(tenths, tenths_report)
    expect_report(tenths_mixed, tenths_mixed_report)
    expect_report(tenths_overall, tenths_overall_report)
    expect_report(tenths_shed, tenths_shed_report)
    expect_report(tenths_conflict, tenths_conflict_report, exit_code: 1)
  })
}

test "finer decimals, parts of an inch and tenths of a floor are refused" with scenarios {
  with_tool(() => {
    for number in [copy "24.33", "294.3\""] {
      expect_refusal(
        run_command("", input: tenths.utf8_lossy().replace("40.3", number)),
        "line 1, column 18: {number} isn't a whole number of inches. "
          + "Write feet and inches, as in 24'4\"",
      )
    }

    expect_refusal(
      run_label("HOUSE 1.3 STORY"),
      "line 4, column 14: 1.3 STORY isn't a number of floors from 0.25 to 999, in whole quarters",
    )
  })
}

test "tenths that fit only as typed are refused, and either remedy works" with scenarios {
  with_tool(() => {
    text = """
             10.3        10.3
         +-----------+-----------+
       8 |   HOUSE   |  GARAGE   |
         +-----------+-----------+
                20.60 overall
      """
    expect_refusal(
      run_command("", input: text),
      "line 5, column 11: 20.60 overall can't be taken to the nearest inch, since these wouldn't "
        + "fit together: 10'4\" (line 1, column 8), 10'4\" (line 1, column 20), "
        + "20'7\" (line 5, column 11). Write them in feet and inches that do fit, "
        + "or move one to a note, after a # at the end of a line",
    )

    mended = run_command("", input: text.replace("20.60", each("20'8\"", "# 20.60")))
    expect mended.exit_code == 0 and mended.stdout.contains("  garage         82.67")
  })
}

const box_lines: [u8] = embed "../examples/box-lines.txt"
const box_lines_report: [u8] = embed "../examples/box-lines.out"

test "heavy, double, dashed and rounded lines are walls" with scenarios {
  with_tool(() => {
    expect_report(box_lines, box_lines_report)

    porch = run_command("", input: """
               40
         ┌────────────┐
      30 │  2 STORY   │
         ├┄┄┄┄┄┄┄┄┄┄┄┄┤
       8 │   PORCH    │
         └────────────┘
      """)
    expect porch.stdout.contains("  house       1,200.00          2,400.00\n")
    expect porch.stdout.contains("  porch         320.00            320.00\n")
  })
}

test "a house's floors don't go to another use, or to none" with scenarios {
  with_tool(() => {
    expect_refusal(
      run_label("2 STORY ABOVE GARAGE"),
      "line 4, column 16: ABOVE isn't read. Write the layers top first with OVER between them, "
        + "as in LIVING OVER GARAGE, or move it to a note",
    )
    expect_refusal(
      run_label("2 STORY W/O GARAGE"),
      "line 4, column 16: W/O is between 2 STORY and GARAGE. If those floors are the garage's, "
        + "put their count just before its use. Otherwise write OVER between two layers, "
        + "or move the rest to a note",
    )
    expect_refusal(
      run_label("2 STORY COURTYARD UNIT"),
      "line 4, column 8: 2 STORY can't be in a courtyard's label, since that's open ground. "
        + "If it's a building, write its use in place of COURTYARD. Otherwise drop the count",
    )

    basement = run_command("", input: """
                       40
         +-----------------------------+
         |                             |
      30 |     HOUSE OVER BASEMENT     |
         |     2 STORY                 |
         |                             |
         +-----------------------------+
      """)
    expect_refusal(
      basement,
      "line 5, column 10: 2 STORY follows BASEMENT, but may be meant for a layer above it. "
        + "Put each count just before its use, as in 2 STORY HOUSE OVER 1 STORY BASEMENT",
    )
  })
}

test "a count that plainly goes with its use is read" with scenarios {
  with_tool(() => {
    for (label, total) in [
      ("2 STORY FRAME GARAGE", "garage      1,200.00          2,400.00"),
      ("HOUSE WITH 2 FLOORS", "house       1,200.00          2,400.00"),
      ("HOUSE OVER 1/2 STORY BSMT", "basement          0.00            600.00"),
      ("HOUSE OVER PART BASEMENT", "basement          0.00          1,200.00"),
      ("HALF LIVING OVER GARAGE", "house           0.00          1,200.00"),
    ] {
      outcome = run_label(label)
      expect outcome.exit_code == 0 and outcome.stdout.contains(total)
    }
  })
}

const notch: [u8] = embed "../examples/notch.txt"
const notch_report: [u8] = embed "../examples/notch.out"

test "a length in the mouth of a notch is no wall, even if the corners have no plus"
    with scenarios {
  with_tool(() => {
    expect_report(notch, notch_report)

    sideways = run_command("", input: """
                30
         |-------------|
         |   HOUSE     | 8
         |      |------|
      20 |      |      4
         |      |------|
         |         10  |
         |             | 8
         |             |
         |-------------|
      """)
    expect_refusal(sideways, "line 5, column 18: 4 isn't beside any wall")
  })
}

test "a shared wall that its length fills is refused, and doesn't vanish" with scenarios {
  with_tool(() => {
    text = """
                40
         +--------------+
         |              |
      30 |   2 STORY    | 30
         |              |
         +-8-+ 12 +-----+
             |    |
             |SHED| 8
             +----+
      """
    expect_refusal(
      run_command("", input: text),
      "line 6, column 10: 12 fills the gap between two corners. If there's a wall there, "
        + "draw some of the wall, as in +-12-+. Otherwise move the length",
    )

    mended = run_command("", input: text.replace("+ 12 +", "+-12-+"))
    expect mended.exit_code == 0 and mended.stdout.contains("1,200.00          2,400.00\n")
  })
}

const dashes: [u8] = embed "../examples/dashes.txt"
const dashes_report: [u8] = embed "../examples/dashes.out"

test "feet and inches are one length, with a space on one side of their dash" with scenarios {
  with_tool(() => {
    expect_report(dashes, dashes_report)
    expect_refusal(
      run_command("", input: dashes.utf8_lossy().replace("24'- 6\" ", "24'- 6 -")),
      "line 2, column 11: 24' is one space from 6. If they're feet and inches, write both marks, "
        + "as in 24'6\". Otherwise add a second space and drop any dash between them",
    )
  })
}

test "a wall of other marks is refused, and doesn't vanish" with scenarios {
  with_tool(() => {
    outcome = run_command("", input: """
               40          20
         +------------+----------+
         |            :          |
      30 |  2 STORY   :  GARAGE  |
         |            :          |
         +------------+----------+
      """)
    expect_refusal(
      outcome,
      "line 3, column 17: a line of marks runs from wall to wall here. "
        + "If it's a wall, use - and | to draw it. Otherwise remove it",
    )
  })
}
