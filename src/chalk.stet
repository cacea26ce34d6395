// The piece of chalk that's on the table, and the points that chalk has scored in this game.
import random
import ./floor { Cell, bottom_middle, cell_size, top_middle }

// A new piece is at least this far from the last.
const min_distance = 7 * cell_size

pub type Chalk {
  pub readonly cell: Cell,
  pub readonly gathered: Int = 0,
  pub readonly score: Int = 0,
  // Whether there has been a touch since the last piece. A touch is being on a safe cell.
  pub readonly has_touched: Bool = false,
}

// The first piece is just outside the first ball's refuge.
pub fn Chalk.new() -> Chalk { Chalk { cell: Cell { column: 4, row: 8 } } }

// A piece scores 1. After any touch since the last piece, even on this one's own cell, it scores 1
// more for each ball in play.
pub fn worth(ball_count: Size, has_touched: Bool) -> Int {
  if has_touched { 1 + ball_count } else { 1 }
}

pub fn Chalk.record_touch(edit self) { @has_touched = true }

// Scores this piece, and puts the next one on one of the `unsafe` cells.
pub fn Chalk.gather(edit self, ball_count: Size, unsafe: [Cell], edit rng: random.Rng) {
  proved require unsafe.has(top_middle) and unsafe.has(bottom_middle)
  claim unsafe.has(@cell)
  claim @cell.center().distance_squared((old @cell).center()) >= 14_000 * 14_000
  claim @score == old @score + if old @has_touched { 1 + ball_count } else { 1 }
  claim not @has_touched

  @score += worth(ball_count, @has_touched)
  @gathered += 1
  @has_touched = false
  @cell = next_cell(@cell, unsafe, edit rng)
}

// No territory spares the middles of the long sides, and one of them is always far enough.
fn next_cell(last: Cell, unsafe: [Cell], edit rng: random.Rng) -> Cell {
  proved require unsafe.has(top_middle) and unsafe.has(bottom_middle)
  claim never panics
  claim unsafe.has(result) and result.center().distance_squared(last.center()) >= 14_000 * 14_000

  here = last.center()
  far = unsafe.filter(cell => cell.center().distance_squared(here) >= min_distance * min_distance)
  rng.choice(far) else never
}
