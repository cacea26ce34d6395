// When a den is won, what it gives, and which balls are its strays.
part of game

// How long the player is told what a den won.
const prize_ticks = 50

// What a den won. It has no life if the beetle had lost none.
pub data Prize { points: Int, has_life: Bool, until: Int }

// Says that a den that's won scores 3 for each ball in play, and that any other stays where it is.
// If that leaves none, the next appears, unless there's no place for it.
spec fn follows_den_rule(before: Dens, game: Game) -> Bool {
  after = game.dens
  is_placed = after.is_well_placed(first_ball.territory, game.balls)
  if wins(before.current, game) {
    after.score == before.score + 3 * game.balls.size
      and after.won == before.won + 1
      and after.last_won == before.current
      and is_placed
  } else {
    after.score == before.score
      and after.won == before.won
      and after.last_won == before.last_won
      and if before.current is none { is_placed } else { after.current == before.current }
  }
}

// Says that there's a den, that the beetle is on one of its nine cells, and that they're all safe.
spec fn wins(current: Den?, game: Game) -> Bool {
  current is some(den) and den.has(game.beetle.cell) and every cell: Cell {
    if den.has(cell) { game.ground(cell) is :safe }
  }
}

// Says that a tick wins no den without a shove since it appeared, and keeps `has_herded` true to
// that.
spec fn follows_herding_rule(before: Game, after: Game) -> Bool {
  needs_shove = after.dens.won == before.dens.won or before.has_herded
  remembers_shove = after.dens.current is none
    or after.has_herded == (before.has_herded and after.dens.current == before.dens.current)

  needs_shove and remembers_shove
}

fn Game.look_for_den(edit self) {
  claim identical(self, Game {
    ..old self,
    dens: @dens,
    lives: @lives,
    prize: @prize,
    has_herded: @has_herded,
  })

  claim follows_den_rule(old @dens, self)
  claim @lives == old @lives + if wins(old @dens.current, self) and old @lives < 3 { 1 } else { 0 }

  if @dens.current is some(current) and current.has(@beetle.cell) and @is_clear(current) {
    has_life = @lives < starting_lives
    if has_life { @lives += 1 }
    @dens.win(@balls.size)
    @prize = Prize { points: den.worth(@balls.size), has_life, until: @now + prize_ticks }
  }

  if @dens.current is none { @has_herded = proof_only(false) }
  @dens.place(first_ball.territory, @balls)
}

fn Game.is_clear(self, den: Den) -> Bool {
  claim result == every cell: Cell {
    if den.has(cell) { @ground(cell) is :safe }
  }

  den.cells().all(cell => @ground(cell) is :safe)
}

// Returns the prize of a den that was just won.
pub fn Game.recent_prize(self) -> Prize? {
  if @prize is some(prize) and @now < prize.until { prize } else { none }
}

// Returns whether this ball's territory reaches a cell of the den.
pub fn Game.is_stray(self, ball: Ball) -> Bool {
  claim result
    == (@dens.current is some(current) and not every cell: Cell {
      if current.has(cell) { ball.territory.spares(cell) }
    })

  @dens.current is some(den) and not den.is_spared_by(ball.territory)
}

pub fn Game.strays(self) -> List<Ball> { @balls.filter(ball => @is_stray(ball)) }
