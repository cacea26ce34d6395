// Where the beetle is, and how it walks and dashes.
import ./floor { Cell, Direction }

// This limits the beetle's speed, however fast the keyboard repeats a key.
pub const ticks_per_step = 2

// The furthest that a dash goes.
pub const dash_cells = 3

// The least time from one dash to the next.
const ticks_per_dash = 25

pub type Beetle {
  pub readonly cell: Cell = Cell { column: 0, row: 0 },
  // The steps that were asked for and not yet taken. Each direction is here at most once, so the
  // beetle stops soon after a held key is let go.
  planned_steps: List<Direction> = [],
  next_step_at: Int = 0,
  // The way of the last step that was asked for, whether or not it was taken.
  pub readonly heading: Direction? = none,
  // The way of the dash that the next tick will bring.
  pub readonly planned_dash: Direction? = none,
  pub readonly next_dash_at: Int = 0,
}
  claim @cell.is_floor()

pub fn Beetle.new() -> Beetle { Beetle {} }

pub fn Beetle.plan_step(edit self, direction: Direction) {
  claim identical(self, Beetle { ..old self, planned_steps: @planned_steps, heading: direction })

  @planned_steps.push_unique(direction)
  @heading = direction
}

// Takes the first planned step, if it's time to. A step into the cushion is dropped.
pub fn Beetle.take_step(edit self, now: Int) {
  claim identical(self, Beetle {
    ..old self,
    cell: @cell,
    planned_steps: @planned_steps,
    next_step_at: @next_step_at,
  })

  // It goes at most one cell, and then rests for 2 ticks.
  claim (@cell.column - old @cell.column).abs() + (@cell.row - old @cell.row).abs() <= 1
  claim if @cell == old @cell {
    @next_step_at == old @next_step_at
  } else {
    now >= old @next_step_at and @next_step_at == now + 2
  }

  if now < @next_step_at or @planned_steps.is_empty() { return }
  @cell = @cell.neighbor(@planned_steps.remove(0)) else return
  @next_step_at = now + ticks_per_step
}

// Plans a dash for the tick after `now`, unless that's too soon or there's nowhere to go.
pub fn Beetle.plan_dash(edit self, now: Int) {
  // Asking neither drops a step nor starts a wait.
  claim identical(self, Beetle { ..old self, planned_dash: @planned_dash })

  if @planned_dash is not none or now + 1 < @next_dash_at { return }
  if @heading is some(direction) and @cell.neighbor(direction) is not none {
    @planned_dash = direction
  }
}

// Takes the planned dash, as far as `end`, in place of any planned steps.
pub fn Beetle.take_dash(edit self, end: Cell, now: Int) {
  proved require end.is_floor()

  @cell = end
  @planned_steps.clear()
  @planned_dash = none
  @next_step_at = now + ticks_per_step
  @next_dash_at = now + ticks_per_dash
}
