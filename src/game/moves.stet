// How the beetle steps and dashes among the balls. A key only plans a move, and a tick takes it.
part of game

// Asks for a step, which a later tick takes.
pub fn Game.plan_step(edit self, direction: Direction) {
  claim identical(self, Game { ..old self, beetle: @beetle })

  // It sets the way of later dashes, but not of one that's already planned.
  claim @beetle.heading == direction and @beetle.planned_dash == old @beetle.planned_dash
  claim @beetle.cell == old @beetle.cell and @beetle.next_dash_at == old @beetle.next_dash_at

  @beetle.plan_step(direction)
}

// Asks for a dash, which the next tick takes.
pub fn Game.plan_dash(edit self) {
  claim identical(self, Game { ..old self, beetle: @beetle })
  claim @beetle.cell == old @beetle.cell and @beetle.next_dash_at == old @beetle.next_dash_at
  claim @beetle.heading == old @beetle.heading

  // It plans a dash the way of the last walking key, or else it changes nothing at all.
  claim if old @beetle.planned_dash is none
      and @now + 1 >= @beetle.next_dash_at
      and @beetle.heading is some(direction)
      and @beetle.cell.neighbor(direction) is not none {
    @beetle.planned_dash == direction
  } else {
    identical(self, old self)
  }

  @beetle.plan_dash(@now)
}

// Says how a tick moves the beetle.
spec fn follows_move_rules(before: Game, after: Game) -> Bool {
  (from, to) = (before.beetle.cell, after.beetle.cell)

  // No tick takes the beetle more than three cells, or off the floor.
  stays_near = steps_between(from, to) <= 3 and to.is_floor()

  // It dashes just when that's planned, and then not for 25 ticks. Otherwise it can only step.
  uses_up_plan = after.beetle.planned_dash is none and after.beetle.heading == before.beetle.heading
  dashes_as_planned = if before.beetle.planned_dash is some(direction) {
    is_dash(from, to, direction)
      and after.now >= before.beetle.next_dash_at
      and after.beetle.next_dash_at == after.now + 25
  } else {
    steps_between(from, to) <= 1 and after.beetle.next_dash_at == before.beetle.next_dash_at
  }

  stays_near and uses_up_plan and dashes_as_planned
}

// Says where a dash stops.
spec fn follows_dash_rules(before: Game, after: Game) -> Bool {
  (from, to) = (before.beetle.cell, after.beetle.cell)

  // Only the cushion, the chalk or a hit cuts a dash short.
  dashes_in_full = before.beetle.planned_dash is not some(direction)
    or steps_between(from, to) == 3
    or to.neighbor(direction) is none
    or to == before.chalk.cell
    or after.lives < before.lives

  // The beetle never jumps the chalk, or a ball unless it's dazed.
  jumps_nothing = every cell: Cell {
    if is_crossed(cell, from, to) {
      cell != before.chalk.cell
        and (after.now < before.dazed_until
          or not (is_on_cell(before.balls, cell) or is_on_cell(after.balls, cell)))
    }
  }

  dashes_in_full and jumps_nothing
}

spec fn steps_between(from: Cell, to: Cell) -> Int {
  (to.column - from.column).abs() + (to.row - from.row).abs()
}

// Says that `to` is at least a cell from `from`, straight along this direction.
spec fn is_dash(from: Cell, to: Cell, direction: Direction) -> Bool {
  ahead = direction.across * (to.column - from.column) + direction.downward * (to.row - from.row)
  1 <= ahead and ahead == steps_between(from, to)
}

// Says that this cell is between the ends of a straight move. A step has no such cell.
spec fn is_crossed(cell: Cell, from: Cell, to: Cell) -> Bool {
  cell != from
    and cell != to
    and steps_between(from, cell) + steps_between(cell, to) == steps_between(from, to)
}

// Takes the dash that's planned, or else any step that's due.
fn Game.move_beetle(edit self, unrolled: [Ball]) {
  proved require @beetle.planned_dash is none or @now >= @beetle.next_dash_at
  claim identical(self, Game { ..old self, beetle: @beetle, chalk: @chalk })
  claim follows_move_rules(old self, self)

  // A dash stops just where `follows_dash_rules` needs it to, once any hit has been taken.
  claim if old @beetle.planned_dash is some(direction) {
    steps_between(old @beetle.cell, @beetle.cell) == 3
      or @beetle.cell.neighbor(direction) is none
      or @beetle.cell == @chalk.cell
      or @is_hit_on(@beetle.cell, unrolled)
  }

  claim every cell: Cell {
    if is_crossed(cell, old @beetle.cell, @beetle.cell) {
      cell != @chalk.cell and not @is_hit_on(cell, unrolled)
    }
  }

  // Each safe cell that a dash enters is a touch. A move does nothing else to the chalk.
  claim @chalk.cell == old @chalk.cell and @chalk.score == old @chalk.score
  claim @chalk.has_touched
    == (old @chalk.has_touched
      or crosses_refuge(old @beetle.cell, self)
      or (old @beetle.planned_dash is not none and @ground(@beetle.cell) is :safe))

  direction = @beetle.planned_dash else {
    @beetle.take_step(@now)
    return
  }

  var end = @beetle.cell
  for _ in 0..dash_cells {
    end = end.neighbor(direction) else break
    if @ground(end) is :safe { @chalk.record_touch() }

    // A hit ends the dash, so that a life is only ever lost in the cell where the ball is.
    if end == @chalk.cell or @is_hit_on(end, unrolled) { break }
  }

  @beetle.take_dash(end, @now)
}
