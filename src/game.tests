// The helpers that build a game for a test, which need Game's private fields, and those that the
// tests in game/ share. setups.tests has the games that several files start from.
import ./beetle { beetle_at }
import ./den { with_current }

// A game with just these balls, and by default none to come. `beetle` and `den` are a column and a
// row, and `dens` has those that were won before.
pub fn game_with(
  balls: List<Ball>,
  beetle: (Int, Int) = (0, 0),
  den: (Int, Int)? = none,
  dens: Dens = Dens(1),
  chalk: Chalk = Chalk(),
  lives: Size = starting_lives,
  dazed_until: Int = 0,
  announces_at: Int = 1_000_000,
) -> Game {
  Game {
    balls,
    announced: none,
    beetle: beetle_at(Cell { column: beetle.0, row: beetle.1 }),
    chalk,
    dens: if den is some((column, row)) { with_current(dens, den_at(column, row)) } else { dens },
    lives,
    dazed_until,
    announces_at,
    rng: random.new(1),
  }
}

pub fn with_announced(game: Game, ball: Ball, enters_at: Int = 75) -> Game {
  Game { ..game, announced: Announcement { ball, enters_at } }
}

pub fn with_endless_lives(game: Game) -> Game { Game { ..game, lives: 1000 } }

pub fn without_den(game: Game) -> Game { Game { ..game, dens: Dens(1) } }

pub fn ball_at(x: floor.X, y: floor.Y, direction: Direction) -> Ball {
  Ball(Point { x, y }, toward(direction))
}

// Copies of the first ball, which is clear of every den.
pub fn first_balls(count: Size) -> List<Ball> { List.filled(count, first_ball) }

fn Game.wait(edit self, ticks: Int) {
  for _ in 0..ticks { @tick() }
}

fn Game.refuge(self) -> List<Cell> { floor.cells.filter(cell => @ground(cell) is :safe) }

fn cells_apart(a: Cell, b: Cell) -> F64 { F64(a.column - b.column).hypot(F64(a.row - b.row)) }

fn den_at(column: floor.Column, row: floor.Row) -> Den { Den { middle: Cell { column, row } } }
