// Where the beetle is, and how it walks.
import ./floor { Cell, Direction }

// This limits the beetle's speed, however fast the keyboard repeats a key.
pub const ticks_per_step = 2

pub type Beetle {
  pub readonly cell: Cell = Cell { column: 0, row: 0 },
  // The steps that were asked for and not yet taken. Each direction is here at most once, so the
  // beetle stops soon after a held key is let go.
  planned: List<Direction> = [],
  next_step_at: Int = 0,
}
  claim @cell.is_floor()

pub fn Beetle.new() -> Beetle { Beetle {} }

pub fn Beetle.plan(edit self, direction: Direction) {
  claim @cell == old @cell and @next_step_at == old @next_step_at

  @planned.push_unique(direction)
}

// Takes the first planned step, if it's time to. A step into the cushion is dropped.
pub fn Beetle.walk(edit self, now: Int) {
  // It goes at most one cell, and then rests for 2 ticks.
  claim (@cell.column - old @cell.column).abs() + (@cell.row - old @cell.row).abs() <= 1
  claim if @cell == old @cell {
    @next_step_at == old @next_step_at
  } else {
    now >= old @next_step_at and @next_step_at == now + 2
  }

  if now < @next_step_at or @planned.is_empty() { return }
  @cell = @cell.neighbor(@planned.remove(0)) else return
  @next_step_at = now + ticks_per_step
}
