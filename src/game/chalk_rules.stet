// When chalk is gathered, and which touches count toward it. A touch is being on a safe cell.
part of game

// Says that the chalk and the score stay as they were, unless the beetle is on the chalk. Then it
// scores 1, and 1 more for each ball in play if a safe cell was touched since the last piece. The
// next piece is on the floor, outside the refuge and at least 7 cells away.
spec fn follows_chalk_rule(before: Chalk, game: Game, has_crossed_refuge: Bool) -> Bool {
  after = game.chalk
  is_on_safe_cell = game.ground(game.beetle.cell) is :safe
  has_touched = before.has_touched or has_crossed_refuge or is_on_safe_cell
  if game.beetle.cell == before.cell {
    after.score == before.score + 1 + (if has_touched { game.balls.size } else { 0 })
      and after.has_touched == is_on_safe_cell
      and after.cell.is_floor()
      and game.ground(after.cell) is not :safe
      and after.cell.center().distance_squared(before.cell.center()) >= 14_000 * 14_000
  } else {
    after.cell == before.cell and after.score == before.score and after.has_touched == has_touched
  }
}

// Says that the beetle went over a safe cell on its way from this one.
spec fn crosses_refuge(from: Cell, game: Game) -> Bool {
  any cell: Cell {
    is_crossed(cell, from, game.beetle.cell) and game.ground(cell) is :safe
  }
}

fn Game.look_for_chalk(edit self) {
  claim identical(self, Game { ..old self, chalk: @chalk, rng: @rng })
  claim follows_chalk_rule(old @chalk, self, has_crossed_refuge: false)

  @look_for_touch()
  if @beetle.cell == @chalk.cell {
    unsafe = floor.cells.filter(cell => @ground(cell) is not :safe)
    proof middles_are_unsafe(self)
    @chalk.gather(@balls.size, unsafe, edit @rng)

    // The beetle is still on this cell, so that's a touch for the next piece too.
    @look_for_touch()
  }
}

// An ellipse can't spare these cells, which cross the cushion, and a hyperbola's branches are
// to each side of them.
proof fn middles_are_unsafe(game: Game) {
  claim game.ground(floor.top_middle) is not :safe and game.ground(floor.bottom_middle) is not :safe
}

// Call this after anything that may leave the beetle on a safe cell, since it may be off it again
// before the next tick ends.
fn Game.look_for_touch(edit self) {
  if @is_sheltered() { @chalk.record_touch() }
}

// Returns what the piece of chalk would score if the beetle were put on it now.
pub fn Game.chalk_offer(self) -> Int {
  // That's by the rule that each tick is proved to follow.
  claim every gathered: Game {
    if gathered.beetle.cell == @chalk.cell
        and identical(gathered.balls, @balls)
        and identical(gathered.announced, @announced)
        and follows_chalk_rule(@chalk, gathered, has_crossed_refuge: false) {
      gathered.chalk.score == @chalk.score + result
    }
  }

  chalk.worth(@balls.size, has_touched: @has_chalk_bonus())
}

// Returns whether there will have been a touch, once the beetle is on the chalk's own cell.
pub fn Game.has_chalk_bonus(self) -> Bool { @chalk.has_touched or @ground(@chalk.cell) is :safe }
