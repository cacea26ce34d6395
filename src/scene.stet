// How a game looks on the table.
import extra/tui { Color, Style }
import ./ball { Ball }
import ./canvas { Canvas, Felt }
import ./floor { Cell, Point }
import ./game { Announcement, Game }
import ./territory { Shape }

// A ball's look tells what kind of territory it has, so that the odd one out is easy to spot.
table ball_char(shape: Shape) -> Char {
  :around_middle => '●'
  :between_ends  => '◆'
  :whole_table   => '✱'
}

table ball_color(shape: Shape) -> Color {
  :around_middle => :numbered(123)
  :between_ends  => :numbered(218)
  :whole_table   => :numbered(203)
}

const plain_felt = Felt { background: :numbered(22) }
const safe_felt = Felt { background: :numbered(29), color: :numbered(121), pattern: ['·', ' '] }
const closing_felt = Felt { background: :numbered(58), color: :numbered(178), pattern: ['×', ' '] }

const tail_ticks = 6
const preview_ticks = 24

pub fn draw(game: Game) -> Canvas {
  var picture = Canvas(cell => felt_of(game, cell))
  if game.announced is some(next) { draw_announcement(edit picture, next, game.now) }
  for ball in game.balls { draw_tail(edit picture, ball) }
  draw_beetle(edit picture, game)
  for ball in game.balls {
    shape = ball.territory.shape()
    picture.mark(ball.at, ball_char(shape), ball_color(shape))
  }

  picture
}

fn felt_of(game: Game, cell: Cell) -> Felt {
  claim if result == safe_felt { game.ground(cell) is :safe }

  match game.ground(cell) {
    :safe => safe_felt
    :closing => closing_felt
    :exposed => plain_felt
  }
}

// Counts the seconds down where the ball will enter, and dots the start of its path.
fn draw_announcement(edit picture: Canvas, next: Announcement, now: Int) {
  for at, point in next.ball.path(preview_ticks) {
    if at % 3 == now / 3 % 3 { picture.dot(point, :numbered(226)) }
  }

  picture.mark(next.ball.at, Char(u8('0' + next.seconds_left(now))), :numbered(226))
}

fn draw_tail(edit picture: Canvas, ball: Ball) {
  for back in 1..=tail_ticks {
    point = Point { x: ball.at.x - back * ball.velocity.x, y: ball.at.y - back * ball.velocity.y }
    if point.is_on_table() { picture.dot(point, ball_color(ball.territory.shape())) }
  }
}

fn draw_beetle(edit picture: Canvas, game: Game) {
  is_hurt = game.is_over() or (game.is_dazed() and game.now / 4 % 2 == 0)
  style = Style {
    color: :numbered(16),
    background: :numbered(if is_hurt { 196 } else { 214 }),
    bold: true,
  }

  picture.fill(game.beetle.cell, if is_hurt { ['>', '<'] } else { ['}', '{'] }, style)
}
