// Whole games, played by simple bots, to check that the game rewards what it's meant to.
import ./ball { Ball, toward }
import ./floor { Cell, Direction, Point }

// A runner only chases chalk. A shelterer visits a refuge between pieces, if there is one. A herder
// does that too, and shoves balls up and down the middle so that the ends stay clear. A denner
// shelters, shoves any stray whose arrow is doubled, and runs to the den once there are none.
type Plan = runner | shelterer | herder | denner

// Like a person, a bot presses about six keys a second, and overlooks some of the balls.
const ticks_per_key = 4
const chance_to_notice = 0.9

fn distance(from: Cell, to: Cell) -> Int { from.center().distance_squared(to.center()) }

fn is_herded(ball: Ball) -> Bool {
  ball.territory.shape() is :between_ends and ball.territory.spares(Cell { column: 14, row: 0 })
}

fn goal(game: Game, plan: Plan) -> Cell {
  if plan is :denner and game.dens.current is some(den) and game.strays().is_empty() {
    return den.middle
  }

  if plan is :runner or game.chalk.has_touched { return game.chalk.cell }

  here = game.beetle.cell
  refuge = floor.cells.filter(cell => game.ground(cell) is :safe)
  if refuge.min_by(cell => distance(here, cell)) is some(nearest) { return nearest }
  if plan is :shelterer | :denner { return game.chalk.cell }
  Cell { column: if here.column < 0 { -8 } else { 8 }, row: if here.row < 0 { -3 } else { 3 } }
}

fn should_shove(game: Game, plan: Plan) -> Bool {
  aim = game.aim() else return false
  target = game.balls[aim.index]
  match plan {
    :runner | :shelterer => false
    :herder => not is_herded(target) and is_herded(Ball(target.at, toward(aim.direction)))
    :denner => game.is_stray(target) and aim.spares_den
  }
}

// Takes the step that gets nearest to the goal without meeting a ball that the bot has noticed.
fn step_toward(edit game: Game, to: Cell, edit rng: random.Rng) {
  var danger = List<Point>()
  for ball in game.balls {
    if rng.chance(chance_to_notice) { danger.append(ball.path(2 * ticks_per_key)) }
  }

  here = copy game.beetle.cell
  var best = (danger.any(point => here.has(point)), distance(here, to)), choice: Direction? = none
  for direction in Direction.all {
    cell = here.neighbor(direction) else continue
    cost = (danger.any(point => cell.has(point)), distance(cell, to))
    if cost < best { (best, choice) = (cost, direction) }
  }

  if choice is some(direction) { game.plan_step(direction) }
}

fn play_out(seed: u64, plan: Plan) -> Game {
  var app = App(seed), rng = random.new(seed)
  app.play()
  while app.phase is :playing {
    if app.game.now % ticks_per_key == 0 {
      if should_shove(app.game, plan) {
        app.game.shove()
      } else {
        step_toward(edit app.game, goal(app.game, plan), edit rng)
      }
    }

    app.tick()
  }

  app.game
}

fn total_score(plan: Plan) -> Int {
  List.filled_by(30, seed => play_out(u64(seed), plan).chalk.score).sum()
}

test "sheltering beats running, and herding beats both" {
  set_time_limit(120s)
  expect total_score(:runner) < total_score(:shelterer) < total_score(:herder)
}

test "a bot that follows the marks and the arrow wins dens, and one that never shoves wins none" {
  set_time_limit(120s)
  games = List.filled_by(30, seed => play_out(u64(seed), :denner))
  expect games.sum(game => game.dens.won) >= 30
  expect games.sum(game => game.score()) > total_score(:shelterer)
  for seed in 0..30 { expect play_out(u64(seed), :shelterer).dens.won == 0 }
}

test "the same seed gives the same game, and another seed another" {
  expect play_out(1, :herder).balls == play_out(1, :herder).balls
  expect play_out(1, :herder).balls != play_out(2, :herder).balls
}

test "the next game of a sitting is a new one, and it too depends on the seed" {
  games = [u64(1), 2].flat_map(seed => {
    var app = App(seed)
    List.filled_by(3, _ => {
      app.play()
      while app.phase is :playing { app.tick() }
      app.game.balls[1].territory.edge
    })
  })

  expect Set.of(games).size == 6
}

test "time stands still at the title and in a pause" {
  var app = App(1)
  app.tick()
  app.play()
  app.pause()
  app.tick()
  expect app.game.now == 0
}

// Plays a game of random walking keys and shoves, and boils every tick of it down to one number.
fn digest_of_game(seed: u64) -> Int {
  var app = App(seed), rng = random.new(seed), digest = 0
  app.play()
  while app.phase is :playing {
    while rng.chance(0.3) { app.game.plan_step(Direction.all[rng.below(4)]) }
    if rng.chance(0.2) {
      step_toward(edit app.game, goal(app.game, :denner), edit rng)
    }

    if rng.chance(0.01) or should_shove(app.game, :denner) { app.game.shove() }
    app.tick()

    game = app.game
    var cells = [game.beetle.cell, game.chalk.cell].map(cell => cell.center())
    if game.dens.current is some(den) { cells.push(den.middle.center()) }
    points = cells + game.balls.map(ball => ball.at)
    for point in points {
      digest = (31 * (31 * digest + point.x) + point.y) % 1_000_000_007
    }

    digest = (31 * digest + 4 * game.score() + game.lives) % 1_000_000_007
  }

  digest
}

// The numbers were recorded from the program as it was before there were dashes.
test "a game with no dash plays just as it did before there were dashes" {
  expect List.filled_by(12, seed => digest_of_game(u64(seed))) == [
    84359778, 675952477, -273896047, 67797790, 978308357, -302317273, 625046203, 910294614,
    210648006, 377813014, 547115593, -278021751,
  ]
}

// Where the beetle goes and when it's hit, by the rules in README.md and NOTES.md. It shares no
// code with `Beetle`, so that it can check it, and reads the balls and the chalk from the real
// game.
type Model {
  cell: Cell = Cell { column: 0, row: 0 },
  steps: List<Direction> = [],
  last_key: Direction? = none,
  dash: Direction? = none,
  moved_on: Int = -100,
  dashed_on: Int = -100,
  hit_on: Int = -100,
}

fn Model.ahead(self, way: Direction) -> Cell {
  Cell { column: @cell.column + way.across, row: @cell.row + way.downward }
}

fn Model.press(edit self, way: Direction) {
  @last_key = way
  if not @steps.has(way) { @steps.push(way) }
}

fn Model.press_f(edit self, next_tick: Int) {
  way = @last_key else return
  if @dash is none and next_tick - @dashed_on >= 25 and @ahead(way).is_floor() { @dash = way }
}

fn Model.is_hit(self, tick: Int, balls: [Ball]) -> Bool {
  tick - @hit_on >= 50 and balls.any(ball => @cell.has(ball.at))
}

// `balls` has each ball as it was before this tick, and as it is after.
fn Model.tick(edit self, tick: Int, chalk: Cell, balls: [Ball]) {
  if @dash.take() is some(way) {
    (@steps, @moved_on, @dashed_on) = ([], tick, tick)
    for _ in 0..3 {
      if @ahead(way).is_floor() { @cell = @ahead(way) }
      if @cell == chalk or @is_hit(tick, balls) { break }
    }
  } else if tick - @moved_on >= 2 and not @steps.is_empty() {
    next = @ahead(@steps.remove(0))
    if next.is_floor() { (@cell, @moved_on) = (next, tick) }
  }

  if @is_hit(tick, balls) { @hit_on = tick }
}

test "in whole games of random keys, the beetle moves and is hit as a plain model says" {
  var hits_in_dashes = 0
  for seed in 0..100 {
    var game = Game(u64(seed)), model = Model {}, rng = random.new(seed)
    while not game.is_over() {
      while rng.chance(0.4) {
        if Direction.all.get(rng.below(6)) is some(way) {
          game.plan_step(way)
          model.press(way)
        } else {
          game.plan_dash()
          model.press_f(game.now + 1)
        }
      }

      before = copy game
      game.tick()
      model.tick(game.now, before.chalk.cell, before.balls + game.balls)
      expect game.beetle.cell == model.cell
      expect (game.lives < before.lives) == (model.hit_on == game.now)
      if before.ground(game.beetle.cell) is :safe { expect game.lives >= before.lives }
      if model.hit_on == game.now and model.dashed_on == game.now { hits_in_dashes += 1 }
    }
  }

  expect hits_in_dashes >= 10
}
