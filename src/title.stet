// The first screen: the rules, in the middle that a ball's long path leaves empty.
import extra/tui { Color, Frame, Style }
import ./ball { Ball, toward }
import ./canvas { Canvas, Felt }
import ./floor { Point }

const felt = Color.numbered(22)
const path: List<Point> = Ball(Point { x: 0, y: -16_000 }, toward(:right)).path(1500)

const lines = [
  "SAFE INSIDE THE ELLIPSE",
  "",
  "You are the beetle, }\{. Gather the chalk, [].",
  "A ball either circles the middle ● or shuns the ends ◆.",
  "Floor that no ball can reach is a refuge, and is dotted.",
  "While you are safe on it, you curl up like this: @@.",
  "Shove balls as they pass, to herd them all one way.",
  "Set out from a refuge, and chalk is worth more.",
  "Clear a den □ and stand in it, for points and a life.",
  "A ball that can still reach the den is a stray (●).",
  "A doubled arrow ⇒ will shove a ball clear of it.",
  "",
  "Press Enter",
]

pub fn show(edit frame: Frame) {
  var picture = Canvas(_ => Felt { background: felt })
  for point in path { picture.dot(point, :numbered(123)) }
  picture.show(edit frame)

  for at, line in lines {
    style = Style { color: :numbered(231), background: felt, bold: at == 0 or at == lines.size - 1 }
    frame.put(
      (canvas.columns - line.char_count()) / 2,
      (canvas.rows - lines.size) / 2 + at,
      line,
      style,
    )
  }
}
