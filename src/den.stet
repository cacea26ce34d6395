// Dens: patches of floor that are won by herding every ball clear of them.
import random
import ./ball { Ball }
import ./floor { Cell, cell_size, last_column, last_row }
import ./territory { Territory }

const points_per_ball = 3

// A new den's middle is at least this far from the last one's.
const min_distance = 7 * cell_size

// A square of 3 by 3 cells.
pub data Den { middle: Cell }
  where middle.column.abs() <= last_column and middle.row.abs() <= last_row

pub fn Den.has(self, cell: Cell) -> Bool {
  (cell.column - @middle.column).abs() <= 1 and (cell.row - @middle.row).abs() <= 1
}

pub fn Den.cells(self) -> [Cell; 9] {
  claim every cell: Cell { result.has(cell) == @has(cell) }

  [
    @cell(-1, -1),
    @cell(0, -1),
    @cell(1, -1),
    @cell(-1, 0),
    @cell(0, 0),
    @cell(1, 0),
    @cell(-1, 1),
    @cell(0, 1),
    @cell(1, 1),
  ]
}

fn Den.cell(self, across: Int, downward: Int) -> Cell {
  Cell { column: @middle.column + across, row: @middle.row + downward }
}

pub fn Den.is_spared_by(self, territory: Territory) -> Bool {
  claim result == every cell: Cell {
    if @has(cell) { territory.spares(cell) }
  }

  @cells().all(cell => territory.spares(cell))
}

// The dens of one game.
pub type Dens {
  pub readonly current: Den? = none,
  pub readonly last_won: Den? = none,
  pub readonly won: Int = 0,
  pub readonly score: Int = 0,
  rng: random.Rng,
}

// Dens have a stream of their own, so that they don't change the balls or the chalk of a seed.
pub fn Dens.new(seed: u64) -> Dens { Dens { rng: random.stream(seed, 1) } }

pub fn worth(ball_count: Size) -> Int { points_per_ball * ball_count }

// Scores the den that's on the table, and takes it away.
pub fn Dens.win(edit self, ball_count: Size) {
  proved require @current is not none

  @last_won = @current.take()
  @won += 1
  @score += worth(ball_count)
}

// Makes a den appear, if there's none and there's a place for one. `opening` is the territory that
// the game starts with.
pub fn Dens.place(edit self, opening: Territory, balls: [Ball]) {
  claim identical(self, Dens { ..old self, current: @current, rng: @rng })
  claim if old @current is none {
    @is_well_placed(opening, balls)
  } else {
    @current == old @current
  }

  if @current is not none { return }

  places = floor.cells.filter(middle => @is_place(Den { middle }, opening, balls))
  if @rng.choice(places) is some(middle) { @current = Den { middle } }
}

// A den can always be cleared, as the opening shows, and it always needs to be.
fn Dens.is_place(self, den: Den, opening: Territory, balls: [Ball]) -> Bool {
  claim result == allows(@last_won, den.middle, opening, balls)

  if @last_won is some(last)
      and den.middle.center().distance_squared(last.middle.center()) < min_distance * min_distance {
    return false
  }

  balls.any(ball => not ball.territory.spares(den.middle)) and den.is_spared_by(opening)
}

// Says that the den is in a place that's allowed, or that there's no den and no such place.
pub spec fn Dens.is_well_placed(self, opening: Territory, balls: [Ball]) -> Bool {
  if @current is some(den) {
    allows(@last_won, den.middle, opening, balls)
  } else {
    every middle in floor.cells { not allows(@last_won, middle, opening, balls) }
  }
}

// Says that the opening spares all nine cells, that a ball reaches the middle one, and that it's at
// least 7 cells from the middle of the last den.
spec fn allows(last: Den?, middle: Cell, opening: Territory, balls: [Ball]) -> Bool {
  is_clearable = every cell: Cell {
    if (cell.column - middle.column).abs() <= 1 and (cell.row - middle.row).abs() <= 1 {
      opening.spares(cell)
    }
  }

  is_far = if last is some(den) {
    (x, y) = (middle.column - den.middle.column, middle.row - den.middle.row)
    x * x + y * y >= 49
  } else {
    true
  }

  is_clearable and is_far and any ball in balls { not ball.territory.spares(middle) }
}
