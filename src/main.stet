// floor-area [--width COLUMNS] [SKETCH]
import cli
import io
import system
import ./drawing { Width }
import ./report
import ./rounding
import ./sketch
import ./survey

// Reads a building's outline that isn't to scale, deduces the lengths of its unlabeled walls, and
// prints the areas of the house, porch and garage, with a drawing to scale. With no SKETCH, it
// reads standard input.
//
// Draw walls with +, - and |. Type lengths such as 24, 24'6" or 24.3 beside them or in them. Tenths
// of a foot are taken to the nearest inch. Label each section with a use, such as HOUSE, PORCH,
// GARAGE or DECK, and add 2 FLOORS or 1 1/2 STORY if it has them. OVER divides a label into layers,
// as in LIVING OVER GARAGE.
data Options {
  sketch: cli.FileOrDash?,
  width: Width = 80,  // how wide the drawing may be
}

Options is cli.Cli { sketch as "SKETCH", width as "-w --width COLUMNS" }

table Exit   | code: u8 {
  finished   | 0
  unfinished | 1
  unreadable | 2
  unwritten  | 3
}

fn complain(exit: Exit, message: Str) -> u8 {
  io.report(exit.code, "floor-area: {system.unquoted_line(message)}")
}

fn main() -> u8 {
  // Rule 5. No report is written until its conflicts have been tried without rounding.
  claim before report.write(_, _, _) { rounding.refuse_false_conflicts returned _ }

  options = cli.read<Options>("floor-area") catch e { return cli.report(e) }
  bytes = io.reader_or_stdin(options.sketch?.path()).read_all() catch e {
    return complain(:unreadable, "{e}")
  }

  text = bytes.utf8() else return complain(:unreadable, "the sketch isn't UTF-8 text")
  drawn = sketch.read(text) catch mistake {
    return complain(:unreadable, "{mistake.spot}: {mistake.message}")
  }

  tries = survey.usual_tries(drawn.plan)
  found = survey.make(drawn.plan, drawn.measurements, tries)
  rounding.refuse_false_conflicts(drawn, found.conflicts, tries) catch mistake {
    return complain(:unreadable, "{mistake.spot}: {mistake.message}")
  }

  io.with_stdout(add => add(report.write(drawn, found, options.width))) catch e {
    return complain(:unwritten, "the output is incomplete: {e.text()}")
  }

  if report.is_finished(drawn.plan, found) { Exit.finished.code } else { Exit.unfinished.code }
}
