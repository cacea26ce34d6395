// How a game looks on the table.
//
// A terminal with 16 colors is sent the nearest of those, so the colors here are picked to stay
// apart even then.
import math { tau }
import extra/tui { Color, Style }
import ./ball { Ball, nearest, toward }
import ./canvas { Canvas, Felt }
import ./den { Den }
import ./floor { Cell, Direction, Point }
import ./game { Aim, Announcement, Game, reach }
import ./territory { Shape }

// A ball's look tells what kind of territory it has, so that the odd one out is easy to spot.
table ball_char(shape: Shape) -> Char {
  :around_middle => '●'
  :between_ends  => '◆'
  :whole_table   => '✱'
}

table ball_color(shape: Shape) -> Color {
  :around_middle => :numbered(123)
  :between_ends  => :numbered(219)
  :whole_table   => :numbered(203)
}

table shade_color(shape: Shape) -> Color {
  :around_middle => :numbered(18)
  :between_ends  => :numbered(53)
  :whole_table   => :numbered(52)
}

table arrow(direction: Direction, is_doubled: Bool) -> Char {
  :up    | false => '↑'
  :down  | false => '↓'
  :left  | false => '←'
  :right | false => '→'
  :up    | true  => '⇑'
  :down  | true  => '⇓'
  :left  | true  => '⇐'
  :right | true  => '⇒'
}

// A cell of the den has a box beside the floor's own pattern. The box repeats that pattern, so the
// cell can still be read when either half is drawn over.
table den_box(pattern: Char) -> Char {
  '·'  => '⊡'
  '×'  => '⊠'
  '░'  => '▨'
  else => '□'
}

// The beetle covers its cell, so its own look has to say whether that's safe.
table BeetleLook | chars: [Char; 2] | background: Color {
  exposed        | ['}', '{']       | :numbered(214)
  sheltered      | ['@', '@']       | :numbered(46)
  hurt           | ['>', '<']       | :numbered(196)
}

const plain_felt = Felt { background: :numbered(22) }
const safe_felt = Felt { background: :numbered(29), color: :numbered(121), pattern: ['·', ' '] }
const closing_felt = Felt { background: :numbered(238), color: :numbered(136), pattern: ['×', ' '] }
const warning_color = Color.numbered(226)
const ring_color = Color.numbered(172)
const den_color = Color.numbered(231)
const chalk_style = Style { color: :numbered(27), background: :numbered(231), bold: true }

const tail_ticks = 6
const preview_ticks = 24
const reach_dots = 16

pub fn draw(game: Game) -> Canvas {
  // Every ball is drawn where it is, and only another ball can hide it.
  claim every ball in game.balls { shows_ball(result, ball.at) }
  claim shows_shelter_truly(result, game)
  claim shows_aim_truly(result, game)

  var picture = Canvas(cell => felt_of(game, cell))
  if game.can_shove() { draw_reach(edit picture, game.beetle.cell.center()) }
  if game.announced is some(next) { draw_preview(edit picture, next.ball, game.now) }
  for ball in game.balls { draw_tail(edit picture, ball) }
  if game.dens.current is some(den) { draw_den(edit picture, game, den) }
  draw_brackets(edit picture, game.strays())
  picture.fill(game.chalk.cell, ['[', ']'], chalk_style)
  if game.aim() is some(aim) { draw_aim(edit picture, game.balls[aim.index], aim) }
  draw_beetle(edit picture, game)
  if game.announced is some(next) { draw_countdown(edit picture, next, game.now) }
  for at, ball in game.balls {
    // Each ball leaves a sign where the earlier ones are.
    invariant every drawn in game.balls[..at] { shows_ball(picture, drawn.at) }

    // It may hide the arrow, but not change it.
    invariant shows_aim_truly(picture, game)

    // None lands on a sheltered beetle.
    invariant shows_shelter_truly(picture, game)

    shape = ball.territory.shape()
    picture.mark(ball.at, ball_char(shape), ball_color(shape), is_reversed: game.is_stray(ball))
  }

  picture
}

spec fn shows_ball(picture: Canvas, point: Point) -> Bool {
  picture.char_at(point) is some('●' | '◆' | '✱')
}

// Says that both of the beetle's characters are the sheltered ones if its cell is safe, but for the
// flash of a hit, and that otherwise neither is.
spec fn shows_shelter_truly(picture: Canvas, game: Game) -> Bool {
  is_due = game.ground(game.beetle.cell) is :safe and not is_flashing(game)
  every point: Point {
    if game.beetle.cell.has(point) { (picture.char_at(point) == '@') == is_due }
  }
}

// Says that a cell ahead of the ball that a shove would turn there's an arrow, which is doubled
// just if the shove would leave that ball clear of the den. Only a ball or a countdown can hide it.
spec fn shows_aim_truly(picture: Canvas, game: Game) -> Bool {
  aim = game.aim() else return true
  match picture.char_at(arrow_place(game.balls[aim.index], aim)) {
    some('⇑' | '⇓' | '⇐' | '⇒') => aim.spares_den
    some('↑' | '↓' | '←' | '→') => not aim.spares_den
    some('●' | '◆' | '✱' | '1'..='3') => true
    else => false
  }
}

spec fn arrow_place(ball: Ball, aim: Aim) -> Point {
  at = ball.at
  Point { x: at.x + 2000 * aim.direction.across, y: at.y + 2000 * aim.direction.downward }
}

fn felt_of(game: Game, cell: Cell) -> Felt {
  // A cell looks safe, by its color or by its pattern, just when it is. So too for a closing one.
  claim (result.background == safe_felt.background) == (game.ground(cell) is :safe)
  claim (result.pattern[0] == '·') == (game.ground(cell) is :safe)
  claim (result.pattern[0] == '×') == (game.ground(cell) is :closing)

  // The shading covers just the cells that the shoved ball's territory reaches.
  claim (result.pattern[0] == '░')
    == (game.shaded() is some(territory) and not territory.spares(cell))

  match game.ground(cell) {
    :safe => safe_felt
    :closing => closing_felt
    :exposed => if game.shaded() is some(territory) and not territory.spares(cell) {
      shaded_felt(territory.shape())
    } else {
      plain_felt
    }
  }
}

fn shaded_felt(shape: Shape) -> Felt {
  Felt { background: shade_color(shape), color: :numbered(242), pattern: ['░', '░'] }
}

fn draw_den(edit picture: Canvas, game: Game, den: Den) {
  for cell in den.cells() {
    picture.mark(cell.center(), den_box(felt_of(game, cell).pattern[0]), den_color)
  }
}

// Puts each stray in brackets. Either one alone shows which ball is meant, since the other may be
// drawn over. One side is done at a time, so that strays can't take both from each other.
fn draw_brackets(edit picture: Canvas, strays: [Ball]) {
  for (side, bracket) in [(1, ')'), (-1, '(')] {
    for ball in strays {
      beside = Point { x: ball.at.x + side * floor.half_cell, y: ball.at.y }
      picture.mark(beside, bracket, ball_color(ball.territory.shape()))
    }
  }
}

fn draw_reach(edit picture: Canvas, center: Point) {
  for i in 0..reach_dots {
    angle = (F64(i) + 0.5) * tau / F64(reach_dots)
    (x, y) = (nearest(F64(reach) * angle.cos()), nearest(F64(reach) * angle.sin()))
    if center.moved(x, y) is some(point) { picture.dot(point, ring_color) }
  }
}

// Points the way that a shove would send the ball, in the color that the ball would then have. If
// the ball is by the cushion, the arrow may be on it.
fn draw_aim(edit picture: Canvas, ball: Ball, aim: Aim) {
  direction = aim.direction
  shape = Ball(ball.at, toward(direction)).territory.shape()
  (x, y) = (direction.across * floor.cell_size, direction.downward * floor.cell_size)
  picture.mark(
    Point { x: ball.at.x + x, y: ball.at.y + y },
    arrow(direction, aim.spares_den),
    ball_color(shape),
  )
}

// Dots the start of an announced ball's path.
fn draw_preview(edit picture: Canvas, ball: Ball, now: Int) {
  for at, point in ball.path(preview_ticks) {
    if at % 3 == now / 3 % 3 { picture.dot(point, warning_color) }
  }
}

// Counts the seconds down where the ball will enter. It has colors of its own, since it may be
// drawn over the chalk or the beetle.
fn draw_countdown(edit picture: Canvas, next: Announcement, now: Int) {
  digit = Char(u8('0' + next.seconds_left(now)))
  picture.mark(next.ball.at, digit, plain_felt.background, background: warning_color)
}

fn draw_tail(edit picture: Canvas, ball: Ball) {
  color = ball_color(ball.territory.shape())
  for point in ball.reversed().path(tail_ticks) { picture.dot(point, color) }
}

fn draw_beetle(edit picture: Canvas, game: Game) {
  claim shows_shelter_truly(picture, game)
  claim if shows_aim_truly(old picture, game) { shows_aim_truly(picture, game) }

  // The arrow points away from the beetle, so it's never in the beetle's cell. Nor is it beyond the
  // picture's sides, where `Canvas.fill` promises nothing.
  prove if game.aim() is some(aim) {
    not game.beetle.cell.has(arrow_place(game.balls[aim.index], aim))
      and canvas.is_between_sides(arrow_place(game.balls[aim.index], aim))
  }

  look = beetle_look(game)
  style = Style { color: :numbered(16), background: look.background, bold: true }
  picture.fill(game.beetle.cell, look.chars, style)
}

fn beetle_look(game: Game) -> BeetleLook {
  if is_flashing(game) { return :hurt }
  if game.is_sheltered() { :sheltered } else { :exposed }
}

fn is_flashing(game: Game) -> Bool {
  claim if result { game.is_over() or game.is_dazed() }

  game.is_over() or (game.is_dazed() and game.now / 4 % 2 == 0)
}
