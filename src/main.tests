// These tests run the real main on a simulated machine.
import server/scenarios { CommandResult, run_command, start_command }

// Each sketch is a .txt file, and its report is the .out file with the same name.
const examples: [(Str, Str)] = embed "../examples/"

fn example(file: Str) -> Str {
  examples.first_where(((name, _)) => name == file)?.1 else panic("examples/ has no {file}")
}

fn with_tool(scene: fn()) {
  scenarios.run(
    main,
    autostart: false,
    files: examples.map(((name, text)) => (name, text.bytes)),
    scene,
  )
}

fn run_sketch(text: Str) -> CommandResult { run_command("", input: text) }

// Runs the tool on the home, with one change to it.
fn run_changed(from: Str, to: Str) -> CommandResult {
  run_sketch(example("home.txt").replace(from, to))
}

// Runs the tool on a 40 by 30 outline. The label's lines begin in column 8, from line 4 down.
fn run_label(label: Str) -> CommandResult {
  var inside = ""
  for index, line in label.lines() {
    inside.add("{if index == 0 { "30" } else { "  " }} |   {line.pad_end(31)}|\n")
  }

  (edge, blank) = ("   +{"-".repeat(34)}+\n", "   |{" ".repeat(34)}|\n")
  run_sketch("{" ".repeat(20)}40\n{edge}{blank}{inside}{blank}{edge}")
}

fn expect_report(name: Str, exit_code: u8 = 0) {
  expect run_sketch(example("{name}.txt"))
    == CommandResult { exit_code, stdout: example("{name}.out") }
}

fn expect_refusal(outcome: CommandResult, message: Str) {
  expect outcome == CommandResult { exit_code: 2, stderr: "floor-area: {message}\n" }
}

// ---- Input, output and exit codes ----

test "a finished sketch exits with 0, from a file or from standard input" with scenarios {
  with_tool(() => {
    expected = CommandResult { stdout: example("home.out") }
    expect run_command("home.txt") == expected
    expect run_sketch(example("home.txt")) == expected
    expect run_command("-", input: example("home.txt")) == expected
  })
}

test "--width sets the drawing's width, and a courtyard and notes are in no area" with scenarios {
  with_tool(() => {
    expect run_command("--width 50 courtyard.txt")
      == CommandResult { stdout: example("courtyard.out") }
  })
}

test "a conflict exits with 1" with scenarios {
  with_tool(() => {
    expect run_command("conflict.txt")
      == CommandResult { exit_code: 1, stdout: example("conflict.out") }
  })
}

test "a conflict exits with 1 even if every section has its area" with scenarios {
  with_tool(() => {
    outcome = run_sketch("""
       +---10---+-----7-----+
      9| HOUSE  | COURTYARD |
       +--------+-----8-----+
      """)
    expect outcome.exit_code == 1 and outcome.stdout.contains("  house          90.00")
  })
}

test "a missing label, or a missing length that an area needs, exits with 1" with scenarios {
  with_tool(() => {
    unlabeled = run_changed("PORCH", "PORHC")
    expect unlabeled.exit_code == 1 and unlabeled.stdout.contains("[3] PORHC needs a use")
    expect unlabeled.stdout.contains("  unlabeled        128.00            128.00\n")

    unmeasured = run_changed("| 8", "|")
    expect unmeasured.exit_code == 1
    expect unmeasured.stdout.contains("  F-J  left of [3] PORCH  starts at line 9, column 11\n")

    unplaced = run_changed("12", "  ")
    expect unplaced.exit_code == 0 and unplaced.stdout.contains("No area depends on these")
  })
}

test "a missing length that no area needs is asked for, and exits with 0" with scenarios {
  with_tool(() => { expect_report("bay") })
}

test "a sketch that can't be read exits with 2" with scenarios {
  with_tool(() => {
    expect run_changed("20'6\"", "20.33") == CommandResult {
      exit_code: 2,
      stderr: "floor-area: line 4, column 29: 20.33 isn't a whole number of inches. Write feet and inches, as in 24'4\"\n",
    }

    expect run_command("x")
      == CommandResult { exit_code: 2, stderr: "floor-area: \"x\": no such file or folder\n" }
    expect run_sketch("").exit_code == 2
    expect run_command("--help").stdout.contains("usage")
  })
}

test "a reader that goes away ends the tool with 141" with scenarios {
  with_tool(() => {
    process = start_command("home.txt")
    process.close_output()
    expect process.wait_for_exit(1m) == 141
  })
}

// The characters that mean something in a sketch, and a few that don't.
const keys = "+-|+-|    0129'\".#\n\tXé"

test "a damaged sketch is refused or surveyed, without a panic" (
  edits: List<(u16, u8)>,
  width: Width,
) {
  var chars = example("home.txt").char_list()
  for (position, key) in edits.first_items(3) {
    chars[Int(position) % chars.size] = keys.char_list()[Int(key) % keys.char_count()]
  }

  var text = ""
  for char in chars { text.push_char(char) }
  drawn = sketch.read(text) catch _ { return }
  expect report.write(drawn, survey.make(drawn.plan, drawn.measurements, 1000), width)
    .starts_with("AREAS")
}

// ---- Walls ----

test "an outline with a hole in it is refused where its wall stops" with scenarios {
  with_tool(() => {
    outcome = run_sketch("""
                40
         +--------------+
         |              |
      30 |    HOUSE     |
         |              |
         +-------  -----+
      """)
    expect_refusal(outcome, "line 6, column 11: a wall stops here, so the outline doesn't close")
  })
}

test "heavy, double, dashed and rounded lines are walls" with scenarios {
  with_tool(() => {
    expect_report("box-lines")

    porch = run_sketch("""
               40
         ┌────────────┐
      30 │  2 STORY   │
         ├┄┄┄┄┄┄┄┄┄┄┄┄┤
       8 │   PORCH    │
         └────────────┘
      """)
    expect porch.stdout.contains("  house       1,200.00          2,400.00\n")
    expect porch.stdout.contains("  porch         320.00            320.00\n")
  })
}

test "a wall of other marks is refused, and doesn't vanish" with scenarios {
  with_tool(() => {
    outcome = run_sketch("""
               40          20
         +------------+----------+
         |            :          |
      30 |  2 STORY   :  GARAGE  |
         |            :          |
         +------------+----------+
      """)
    expect_refusal(
      outcome,
      "line 3, column 17: a line of marks runs from wall to wall here. "
        + "If it's a wall, use - and | to draw it. Otherwise remove it",
    )
  })
}

test "a length in the mouth of a notch is no wall, even if the corners have no plus"
    with scenarios {
  with_tool(() => {
    expect_report("notch")

    sideways = run_sketch("""
                30
         |-------------|
         |   HOUSE     | 8
         |      |------|
      20 |      |      4
         |      |------|
         |         10  |
         |             | 8
         |             |
         |-------------|
      """)
    expect_refusal(sideways, "line 5, column 18: 4 isn't beside any wall")
  })
}

test "a shared wall that its length fills is refused, and doesn't vanish" with scenarios {
  with_tool(() => {
    text = """
                40
         +--------------+
         |              |
      30 |   2 STORY    | 30
         |              |
         +-8-+ 12 +-----+
             |    |
             |SHED| 8
             +----+
      """
    expect_refusal(
      run_sketch(text),
      "line 6, column 10: 12 fills the gap between two corners. If there's a wall there, "
        + "draw some of the wall, as in +-12-+. Otherwise move the length",
    )

    mended = run_sketch(text.replace("+ 12 +", "+-12-+"))
    expect mended.exit_code == 0 and mended.stdout.contains("1,200.00          2,400.00\n")
  })
}

// ---- Lengths ----

test "a length that's equally near two walls is refused" with scenarios {
  with_tool(() => {
    outcome = run_sketch("""
         +--------------+
         | 12           |
         |              |
         |              |
         |    HOUSE     |
         |              |
         |              |
         +--------------+
      """)
    expect_refusal(
      outcome,
      "line 2, column 6: 12 is equally near 2 walls. Move it to the middle of one, or into it",
    )
  })
}

test "an overall length is used, and listed" with scenarios {
  with_tool(() => {
    text =
      example("home.txt").replace("20'6\"", "").replace("+------------+\n  ", "+-61 overall-+\n  ")
    overall = run_sketch(text)
    expect overall.exit_code == 0 and overall.stdout.contains("  garage        462.00")
    expect overall.stdout.contains("  E-I  61'  overall  ")
  })
}

test "feet and inches are one length, with a space on one side of their dash" with scenarios {
  with_tool(() => {
    expect_report("dashes")
    expect_refusal(
      run_sketch(example("dashes.txt").replace("24'- 6\" ", "24'- 6 -")),
      "line 2, column 11: 24' is one space from 6. If they're feet and inches, write both marks, "
        + "as in 24'6\". Otherwise add a second space and drop any dash between them",
    )
  })
}

test "the inches in 24' 6 don't become another wall" with scenarios {
  with_tool(() => {
    house = run_sketch("""
         +----------------+
         |                |
         |     HOUSE      |
         |                |
         |          24' 6 |
         +----------------+
      """)
    expect_refusal(
      house,
      "line 5, column 15: 24' is one space from 6. If they're feet and inches, write both marks, "
        + "as in 24'6\". Otherwise add a second space and drop any dash between them",
    )
  })
}

const beside_a_word = "If it's a wall's length, add a second space and drop any dash between them. "
  + "Otherwise move it to a note, after a # at the end of a line"

test "a door's width or a ceiling's height isn't a wall's length" with scenarios {
  with_tool(() => {
    garage = run_sketch("""
         +----------------+
         |                |
         |     GARAGE     |
      22 |                |
         |    16' DOOR    |
         +----------------+
      """)
    expect_refusal(garage, "line 5, column 9: 16' is one space from DOOR. {beside_a_word}")

    house = run_sketch("""
         +----------------------+
         |                      |
      30 |        HOUSE         |
         |                      |
         |     CEILING: 9'      |
         +----------------------+
      """)
    expect_refusal(house, "line 5, column 19: 9' is one space from CEILING. {beside_a_word}")
  })
}

test "no message advises a foot mark, which would be refused too" with scenarios {
  with_tool(() => {
    expect_refusal(
      run_label("HOUSE\nBEDROOM 2"),
      "line 5, column 16: 2 is one space from BEDROOM. {beside_a_word}",
    )
    expect_refusal(
      run_label("HOUSE\n2 CAR"),
      "line 5, column 8: 2 CAR isn't in a garage or a carport. If 2 is a wall's length, "
        + "add a second space. Otherwise write 2-CAR, or move it to a note",
    )
  })
}

test "2 CAR GARAGE is a label, and a length may be two spaces from a word" with scenarios {
  with_tool(() => { expect_report("two-car") })
}

test "tenths of a foot may be typed wherever another length may" with scenarios {
  with_tool(() => {
    expect_report("tenths")
    expect_report("tenths-mixed")
    expect_report("tenths-overall")
    expect_report("tenths-shed")
    expect_report("tenths-conflict", exit_code: 1)
  })
}

test "finer decimals, parts of an inch and tenths of a floor are refused" with scenarios {
  with_tool(() => {
    for number in [copy "24.33", "294.3\""] {
      expect_refusal(
        run_sketch(example("tenths.txt").replace("40.3", number)),
        "line 1, column 18: {number} isn't a whole number of inches. "
          + "Write feet and inches, as in 24'4\"",
      )
    }

    expect_refusal(
      run_label("HOUSE 1.3 STORY"),
      "line 4, column 14: 1.3 STORY isn't a number of floors from 0.25 to 999, in whole quarters",
    )
  })
}

test "an overall length in tenths is refused if it only fits before it's rounded" with scenarios {
  with_tool(() => {
    outcome = run_sketch("""
             10.3        10.3
         +-----------+-----------+
         |           |           |
       8 |   HOUSE   |  GARAGE   |
         |           |           |
         +-----------+-----------+
                20.6 overall
      """)
    expect_refusal(
      outcome,
      "line 7, column 11: 20.6 overall can't be taken to the nearest inch, since these wouldn't "
        + "fit together: 10'4\" (line 1, column 8), 10'4\" (line 1, column 20), "
        + "20'7\" (line 7, column 11). Write them in feet and inches that do fit, "
        + "or move one to a note, after a # at the end of a line",
    )
  })
}

test "tenths that fit only as typed are refused, and either remedy works" with scenarios {
  with_tool(() => {
    text = """
             10.3        10.3
         +-----------+-----------+
       8 |   HOUSE   |  GARAGE   |
         +-----------+-----------+
                20.60 overall
      """
    expect_refusal(
      run_sketch(text),
      "line 5, column 11: 20.60 overall can't be taken to the nearest inch, since these wouldn't "
        + "fit together: 10'4\" (line 1, column 8), 10'4\" (line 1, column 20), "
        + "20'7\" (line 5, column 11). Write them in feet and inches that do fit, "
        + "or move one to a note, after a # at the end of a line",
    )

    mended = run_sketch(text.replace("20.60", each("20'8\"", "# 20.60")))
    expect mended.exit_code == 0 and mended.stdout.contains("  garage         82.67")
  })
}

// ---- Uses and floors ----

test "a pool house is an outbuilding, and not living space" with scenarios {
  with_tool(() => { expect_report("pool-house") })
}

test "TWO LEVELS, 2 ST. and TWO-STORIED are two floors" with scenarios {
  with_tool(() => { expect_report("levels") })
}

test "a house with levels that aren't counted is refused" with scenarios {
  with_tool(() => {
    advice = "isn't a count of floors. Write one as 2 FLOORS, TWO-STORY or 1 1/2 STORY. "
      + "If the floors vary, draw each part as its own section"
    expect_refusal(run_label("HOUSE\nBI-LEVEL"), "line 5, column 8: BI-LEVEL {advice}")
    expect_refusal(run_label("HOUSE\nSPLIT LEVEL"), "line 5, column 14: LEVEL {advice}")
  })
}

test "a ONE & TWO STORY house is refused" with scenarios {
  with_tool(() => {
    expect_refusal(
      run_label("HOUSE\nONE & TWO STORY"),
      "line 5, column 14: TWO STORY is one of several counts. Draw each part as its own section",
    )
  })
}

test "part floors are counted, but only in quarters" with scenarios {
  with_tool(() => {
    house = run_label("HOUSE\n1 3/4 STORY")
    expect house.exit_code == 0
      and house.stdout.contains("  house       1,200.00          2,100.00\n")
    expect house.stdout.contains("  [1] HOUSE  house    1.75      1,200.00       172,800\n")
    expect_refusal(
      run_label("HOUSE\n1 1/3 STORY"),
      "line 5, column 8: 1 1/3 STORY isn't a number of floors from 0.25 to 999, in whole quarters",
    )
  })
}

test "a count that plainly goes with its use is read" with scenarios {
  with_tool(() => {
    for (label, total) in [
      ("2 STORY FRAME GARAGE", "garage      1,200.00          2,400.00"),
      ("HOUSE WITH 2 FLOORS", "house       1,200.00          2,400.00"),
      ("HOUSE OVER 1/2 STORY BSMT", "basement          0.00            600.00"),
      ("HOUSE OVER PART BASEMENT", "basement          0.00          1,200.00"),
      ("HALF LIVING OVER GARAGE", "house           0.00          1,200.00"),
    ] {
      outcome = run_label(label)
      expect outcome.exit_code == 0 and outcome.stdout.contains(total)
    }
  })
}

test "a house's floors don't go to another use, or to none" with scenarios {
  with_tool(() => {
    expect_refusal(
      run_label("2 STORY ABOVE GARAGE"),
      "line 4, column 16: ABOVE isn't read. Write the layers top first with OVER between them, "
        + "as in LIVING OVER GARAGE, or move it to a note",
    )
    expect_refusal(
      run_label("2 STORY W/O GARAGE"),
      "line 4, column 16: W/O is between 2 STORY and GARAGE. If those floors are the garage's, "
        + "put their count just before its use. Otherwise write OVER between two layers, "
        + "or move the rest to a note",
    )
    expect_refusal(
      run_label("2 STORY COURTYARD UNIT"),
      "line 4, column 8: 2 STORY can't be in a courtyard's label, since that's open ground. "
        + "If it's a building, write its use in place of COURTYARD. Otherwise drop the count",
    )

    basement = run_sketch("""
                       40
         +-----------------------------+
         |                             |
      30 |     HOUSE OVER BASEMENT     |
         |     2 STORY                 |
         |                             |
         +-----------------------------+
      """)
    expect_refusal(
      basement,
      "line 5, column 10: 2 STORY follows BASEMENT, but may be meant for a layer above it. "
        + "Put each count just before its use, as in 2 STORY HOUSE OVER 1 STORY BASEMENT",
    )
  })
}

// ---- Layers ----

test "each layer is counted under its own use" with scenarios {
  with_tool(() => {
    expect_report("layers")
    expect_report("part-floors")
  })
}

test "marks in a label hide no OVER, no use and no denial" with scenarios {
  with_tool(() => { expect_report("marked-labels") })
}

test "a layer with no use is unlabeled, and exits with 1" with scenarios {
  with_tool(() => {
    expect_report("bonus-room", exit_code: 1)

    upstairs = run_label("HOUSE\nOVER SHOP OVER GARAGE")
    expect upstairs.exit_code == 1 and upstairs.stdout.contains("on each side of OVER.")
    expect run_label("HOUSE\nOVER SLAB").exit_code == 0
  })
}

test "living space that spans two sections is totaled without the wall between them"
    with scenarios {
  with_tool(() => { expect_report("undivided", exit_code: 1) })
}

test "floors that can't be counted as they're lettered are refused" with scenarios {
  with_tool(() => {
    expect_refusal(
      run_label("HOUSE OVER BSMT OVER GARAGE"),
      "line 4, column 19: BSMT has to be the lowest layer, since it's a basement",
    )
    expect_refusal(
      run_label("HOUSE WITH BASEMENT"),
      "line 4, column 19: BASEMENT gives this section a second use. Is a wall missing? "
        + "If one is above the other, write OVER between them",
    )
    expect_refusal(
      run_label("HOUSE OVER PARTIAL BASEMENT"),
      "line 4, column 19: PARTIAL can't be counted. Write a count such as 1 1/2 STORY, "
        + "or draw that part as its own section",
    )
    expect_refusal(
      run_label("HOUSE 1 1/3 STORY"),
      "line 4, column 14: 1 1/3 STORY isn't a number of floors from 0.25 to 999, in whole quarters",
    )
  })
}

// ---- Conflicts ----

test "each kind of conflict is explained" with scenarios {
  with_tool(() => {
    expect run_changed("16", "30").stdout
      .contains("A-B = 40' leaves no room for G-H beside E-F + J-K = 42'.")
    expect run_changed("22", "30").stdout
      .contains("A-E = 30' leaves no room for B-C beside D-I = 30'.")
    notched = " +-+   +-+\n | |   | |\n9| |9  | |\n | |   | |\n | +---+ |\n +-------+\n"
    expect run_sketch(notched).stdout.contains("These make walls run into each other")
  })
}

test "a porch that's wider than its house is a conflict, and the garage keeps its area"
    with scenarios {
  with_tool(() => { expect_report("wide-porch", exit_code: 1) })
}

test "a notch that's as deep as its house is a conflict" with scenarios {
  with_tool(() => { expect_report("deep-notch", exit_code: 1) })
}

test "conflicts that share a measurement are shown as one, and others apart" with scenarios {
  with_tool(() => {
    text = "+--40--+--7--+\n+--40--+-----+\n+--41--+--8--+\n"
    blocks =
      run_sketch(text).stdout.split_text("\n\n").filter(block => block.starts_with("CONFLICT"))
    expect blocks.map(block => block.count(", column ")).sorted() == [2, 3]
  })
}

test "a conflict's explanation isn't repeated" with scenarios {
  with_tool(() => {
    // Each 9 on the left is a conflict with the one in the notch, for the same two walls.
    notched = " +-+   +-+\n9| |   | |\n9| |9  | |\n | |   | |\n | +---+ |\n +-------+\n"
    expect run_sketch(notched).stdout.count("These make walls run into each other") == 1
  })
}

test "an overall length that's in a conflict isn't given as its side's length" with scenarios {
  with_tool(() => {
    text = "+--40 overall--+--+\n|              |  |\n+--41 overall--+--+\n"
    expect run_sketch(text).stdout.contains("  A-C  conflict  overall  ")
  })
}

test "a sketch with too many conflicts to sort out gives no areas" {
  drawn = sketch.read(example("conflict.txt"))
  text = report.write(drawn, survey.make(drawn.plan, drawn.measurements, 1), 80)
  expect text.starts_with("NO AREAS") and text.contains("CONFLICT") and not text.contains("240")
}
