import ./sketch
import ./survey

// The lines of a drawing, without its key.
fn drawn(text: Str, width: Width = 40) -> Text {
  given = sketch.read(text)
  figures = survey.make(given.plan, given.measurements, 1000).figures else panic("it's small")
  (_, picture) = draw(given.plan, figures, width).cut_text("\n\n")
  picture else panic("a blank line follows the key")
}

test "a tall, thin sketch of a wide building is drawn wide" {
  expect drawn("  20\n +-+\n | |\n | |\n8| |\n | |\n | |\n +-+") == """
             A------- 20' -------B
             |                   |
          8' |        [1]        | (8')
             |                   |
             C------ (20') ------D

    """
}

test "a guess is dotted, and separate buildings share a scale" {
  expect drawn(" +--20--+  +--6--+\n4|      |  |     |\n +------+  +-----+") == """
             A------- 20' -------B
          4' |        [1]        | (4')
             E------ (20') ------F

                6'
             C-----D
             :     :
           ? : [2] : ?
             :     :
             :     :
             G-----H
               (6')

    """
}

test "a wall that the scale hides is named" {
  text = """
     +--90--+
     |      |
     |      2"
     |      +--10--+
    40             |
     +-------------+
    """
  expect drawn(text).ends_with("Too short to show without a larger --width: B-C\n")
  expect not drawn(text, width: 1000).contains("Too short")
}

test "any rectangle fits the width" (across: length.Inches, down: length.Inches, width: Width) {
  text = "  {across}\"\n+---+\n|   |\n|   |\n|   | {down}\"\n|   |\n|   |\n+---+"
  expect drawn(text, width).lines().all(line => line.size <= width or line.contains("Too short"))
}
