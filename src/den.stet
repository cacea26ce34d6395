// Dens: patches of floor that are won by herding every ball clear of them.
import random
import ./ball { Ball }
import ./floor { Cell, cell_size, last_column, last_row }
import ./territory { Territory }

const points_per_ball = 3

// A new den's middle is at least this far from the last one's.
const min_distance = 7 * cell_size

// A square of 3 by 3 cells.
pub data Den { middle: Cell }
  where middle.column.abs() <= last_column and middle.row.abs() <= last_row

const everywhere: List<Den> = floor.cells.map(middle => Den { middle })

pub fn Den.has(self, cell: Cell) -> Bool {
  (cell.column - @middle.column).abs() <= 1 and (cell.row - @middle.row).abs() <= 1
}

pub fn Den.cells(self) -> [Cell; 9] {
  [
    @cell(-1, -1),
    @cell(0, -1),
    @cell(1, -1),
    @cell(-1, 0),
    @cell(0, 0),
    @cell(1, 0),
    @cell(-1, 1),
    @cell(0, 1),
    @cell(1, 1),
  ]
}

fn Den.cell(self, across: Int, downward: Int) -> Cell {
  Cell { column: @middle.column + across, row: @middle.row + downward }
}

pub fn Den.is_spared_by(self, territory: Territory) -> Bool {
  claim result == every cell: Cell {
    if @has(cell) { territory.spares(cell) }
  }

  @cells().all(cell => territory.spares(cell))
}

// The dens of one game.
pub type Dens {
  pub readonly current: Den? = none,
  pub readonly last_won: Den? = none,
  pub readonly won: Int = 0,
  pub readonly score: Int = 0,
  rng: random.Rng,
}

// Dens have a stream of their own, so that they don't change the balls or the chalk of a seed.
pub fn Dens.new(seed: u64) -> Dens { Dens { rng: random.stream(seed, 1) } }

pub fn worth(ball_count: Size) -> Int { points_per_ball * ball_count }

// Scores the den that's on the table, and takes it away.
pub fn Dens.win(edit self, ball_count: Size) {
  proved require @current is not none

  @last_won = @current.take()
  @won += 1
  @score += worth(ball_count)
}

// Makes a den appear, if there's none and there's a place for one. `opening` is the territory that
// the game starts with.
pub fn Dens.place(edit self, opening: Territory, balls: [Ball]) {
  if @current is not none { return }

  places = everywhere.filter(den => @is_place(den, opening, balls))
  @current = @rng.choice(places)
}

// A den can always be cleared, as the opening shows, and it always needs to be.
fn Dens.is_place(self, den: Den, opening: Territory, balls: [Ball]) -> Bool {
  if @last_won is some(last)
      and den.middle.center().distance_squared(last.middle.center()) < min_distance * min_distance {
    return false
  }

  balls.any(ball => not ball.territory.spares(den.middle)) and den.is_spared_by(opening)
}
