// These tests read the drawn characters back as a player would. They work out where things belong
// without the canvas's own arithmetic, so a slip in that shows here.
import colors { ColorSupport }
import random
import extra/tui { Frame, Run }
import ./game { ball_at, game_with }
import ./setups {
  game_beside_clear_den, game_with_closing_den, game_with_full_status, game_with_one_stray,
  way_toward,
}

// A character's column and row. The middle cell is columns 36 and 37 of row 10.
type Place = (Int, Int)

fn place_at(point: Point) -> Place {
  (37 + Int(point.x).floor_div(1000), 10 + (point.y + 1000).floor_div(2000))
}

fn halves_of(cell: Cell) -> [Place; 2] {
  [(36 + 2 * cell.column, 10 + cell.row), (37 + 2 * cell.column, 10 + cell.row)]
}

// A braille dot's column and row, with two columns and four rows to a character.
type Dot = (Int, Int)

fn dot_at(point: Point) -> Dot {
  (74 + Int(point.x).floor_div(500), 40 + (point.y + 1000).floor_div(500))
}

fn beside(ball: Ball, way: Direction) -> Point {
  Point { x: ball.at.x + 2000 * way.across, y: ball.at.y + 2000 * way.downward }
}

data Glyph { char: Char, style: Style }
type Picture { rows: List<List<Glyph>> }

fn Picture.new(game: Game, palette: ColorSupport = :ansi256) -> Picture {
  var frame = Frame.new((74, 21))
  draw(game).show(edit frame)
  Picture {
    rows: frame.runs().map(runs => runs.flat_map(run => {
      style = as_sent(run.style, palette)
      run.text.char_list().map(char => Glyph { char, style })
    })),
  }
}

// Returns the style that a terminal is sent. One that has only 16 colors gets the nearest of those.
fn as_sent(style: Style, palette: ColorSupport) -> Style {
  sent = tui.format_runs([Run { text: "x", style }], palette)
  (codes, _) = sent.trim_prefix("\x1b[").cut('m')
  if sent == "x" { Style {} } else { Style {}.after_codes(codes) }
}

fn Picture.at(self, place: Place) -> Glyph { @rows[place.1][place.0] }

fn Picture.places_of(self, is_wanted: fn(Glyph) -> Bool) -> Set<Place> {
  var places = Set<Place>()
  for row, glyphs in @rows {
    for column, glyph in glyphs {
      if is_wanted(glyph) { places.add((column, row)) }
    }
  }

  places
}

// Returns the dots of the characters that have this color.
fn Picture.dots(self, color: Color) -> Set<Dot> {
  // This is Unicode's order for the bits of a braille character.
  offsets = [(0, 0), (0, 1), (0, 2), (1, 0), (1, 1), (1, 2), (0, 3), (1, 3)]
  var dots = Set<Dot>()
  for place in @places_of(glyph => glyph.style.color == color and glyph.char is '⠁'..='⣿') {
    for bit, (x, y) in offsets {
      if (Int(@at(place).char) >> bit) % 2 == 1 { dots.add((2 * place.0 + x, 4 * place.1 + y)) }
    }
  }

  dots
}

// Returns the picture's characters from one cell to another, as a terminal with NO_COLOR shows
// them.
fn Picture.text(self, top_left: (Int, Int), bottom_right: (Int, Int)) -> List<Text> {
  @rows[10 + top_left.1..11 + bottom_right.1].map(glyphs => {
    glyphs[36 + 2 * top_left.0..38 + 2 * bottom_right.0].map(glyph => "{glyph.char}").join("")
  })
}

fn Glyph.is_ball(self) -> Bool { @char is '●' | '◆' | '✱' }

fn Glyph.is_arrow(self) -> Bool { @char is '←'..='↓' | '⇐'..='⇓' }

fn Glyph.is_box(self) -> Bool { @char is '□' | '⊡' | '⊠' | '▨' }

fn Glyph.is_bracket(self) -> Bool { @char is '(' | ')' }

// Black and white are 1 apart.
fn Glyph.stands_out(self) -> Bool {
  (ink, behind) = (look_of(@style.color), look_of(@style.background))
  (ink.0 - behind.0).hypot(ink.1 - behind.1).hypot(ink.2 - behind.2) > 0.25
}

// Returns one of the 256 colors in Oklab, where distance is how different two colors look.
fn look_of(color: Color) -> (F64, F64, F64) {
  :numbered(number) = color else panic("the table is drawn in numbered colors")
  levels: [u8; 6] = [0, 95, 135, 175, 215, 255]
  n = Int(number)
  if n >= 232 {
    gray = u8(8 + 10 * (n - 232))
    return colors.rgb(gray, gray, gray).to_oklab()
  }

  colors.rgb(levels[(n - 16) / 36], levels[(n - 16) / 6 % 6], levels[(n - 16) % 6]).to_oklab()
}

// Plays a game that chases chalk, with detours and shoves at random. Returns it as it was before
// each tick and at the end.
fn played(seed: u64) -> List<Game> {
  var game = Game(seed), rng = random.new(seed), moments = List<Game>(), detour: Direction? = none
  while not game.is_over() {
    if rng.below(12) == 0 { detour = Direction.all.get(rng.below(8)) }
    if game.now % 2 == 0 {
      game.plan_step(detour else way_toward(game, game.chalk.cell))
    }

    if rng.below(if game.aim() is none { 60 } else { 5 }) == 0 { game.shove() }
    moments.push(game)
    game.tick()
  }

  moments + [game]
}

// Moments from several games. Drawing every tick would be slow.
fn sample() -> List<Game> {
  [u64(1), 2, 3, 4, 5, 6].flat_map(seed => played(seed).filter(game => game.now % 23 == 0))
}

// Works out how a cell's floor should look from the territories, without asking `Game.ground`.
fn expected_look(game: Game, cell: Cell) -> (Color, Str) {
  if game.shaded() is some(territory) and not territory.spares(cell) {
    (shade_color(territory.shape()), "░░")
  } else if game.balls.any(ball => not ball.territory.spares(cell)) {
    (plain_felt.background, "  ")
  } else if game.announced is some(next) and not next.ball.territory.spares(cell) {
    (closing_felt.background, "× ")
  } else {
    (safe_felt.background, "· ")
  }
}

// Works out whether a ball reaches the den from its territory, without asking `Game.is_stray`.
fn reaches_den(game: Game, ball: Ball) -> Bool {
  middle = game.dens.current?.middle else return false
  floor.cells.any(cell => {
    cell.center().distance_squared(middle.center()) < 3000 * 3000
      and not ball.territory.spares(cell)
  })
}

const palettes = [ColorSupport.ansi16, :ansi256]

fn floor_colors() -> List<Color> {
  [plain_felt, safe_felt, closing_felt].map(felt => felt.background) + Shape.all.map(shade_color)
}

// The floor.

test "each cell has the color and the pattern of its kind of floor" {
  var patterns_seen = Set<Text>()
  for game in sample() {
    picture = Picture(game)
    for cell in floor.cells {
      if cell == game.beetle.cell or cell == game.chalk.cell { continue }

      (background, pattern) = expected_look(game, cell)
      for half, place in halves_of(cell) {
        Glyph { char, style } = picture.at(place)
        if char.is_digit() { continue }

        is_drawn_over = picture.at(place).is_ball()
          or picture.at(place).is_box()
          or picture.at(place).is_bracket()
          or picture.at(place).is_arrow()
          or char is '⠁'..='⣿'
        expect style.background == background
        expect is_drawn_over or char == pattern.char_list()[half]
      }

      patterns_seen.add(pattern)
    }
  }

  expect patterns_seen.size == 4
}

// Balls.

test "each ball is drawn just where it is, with the sign for its kind of territory" {
  var signs_seen = Set<Char>()
  for game in sample() {
    var expected = Map<Place, (Char, Color)>()
    for ball in game.balls {
      sign = match ball.territory.shape() {
        :around_middle => '●'
        :between_ends => '◆'
        :whole_table => '✱'
      }

      expected[place_at(ball.at)] = (sign, ball_color(ball.territory.shape()))
    }

    picture = Picture(game)
    expect picture.places_of(glyph => glyph.is_ball()) == Set.of(expected.keys())
    for place, (sign, color) in expected {
      expect (picture.at(place).char, picture.at(place).style.color) == (sign, color)
      signs_seen.add(sign)
    }
  }

  expect signs_seen.size == 3
}

test "no ball is ever seen on the colors of a refuge" {
  for game in sample() {
    picture = Picture(game)
    for place in picture.places_of(glyph => glyph.is_ball()) {
      expect picture.at(place).style.background != safe_felt.background
    }
  }
}

test "a ball's tail is where it has just been, in its own color" {
  var game = Game(1)
  for _ in 0..90 { game.tick() }
  picture = Picture(game)
  color = picture.at(place_at(Point { x: -12_500, y: -13_000 })).style.color
  tail = List.filled_by(6, i => dot_at(Point { x: -13_200 - 700 * i, y: -13_000 }))
  expect color == ball_color(:around_middle) and picture.dots(color) == Set.of(tail)
}

test "a life is only lost to a ball that's seen in the beetle's cell, just before or after" {
  moments = played(u64(each(1..=10)))
  var hits = 0, lives_won = 0
  for at in 1..moments.size {
    (before, after) = (moments[at - 1], moments[at])
    if after.lives == before.lives { continue }
    if after.dens.won > before.dens.won {
      expect after.lives == before.lives + 1
      lives_won += 1
      continue
    }

    hits += 1
    halves = halves_of(after.beetle.cell)
    expect [before, after].any(game => halves.any(half => Picture(game).at(half).is_ball()))
    expect halves.all(half => Picture(before).at(half).style.background != safe_felt.background)
    for half in halves {
      glyph = Picture(after).at(half)
      if glyph.is_ball() {
        expect glyph.style.background == expected_look(after, after.beetle.cell).0
      } else {
        expect glyph.style.background is :numbered(196 | 214)
      }
    }
  }

  expect hits == 3 + lives_won
}

// Countdowns, and the dotted path.

// Returns the ball that enters next after this moment, and the number of ticks until it does.
fn next_entry(moments: [Game], at: Size) -> (Ball, Int)? {
  count = moments[at].balls.size
  ticks = try moments[at..].find_where(game => game.balls.size > count)
  (moments[at + ticks].balls[count], ticks)
}

test "the last three seconds before a ball enters are counted down, just where it does" {
  moments = played(u64(each(1..=6)))
  for at in 0..moments.size by 7 {
    (ball, ticks) = next_entry(moments, at) else break
    picture = Picture(moments[at])
    digits = picture.places_of(glyph => glyph.char.is_digit())
    if ticks > 75 {
      expect digits.is_empty() and picture.dots(warning_color).is_empty()
    } else if not moments[at].balls.any(other => place_at(other.at) == place_at(ball.at)) {
      expect digits == Set.of([place_at(ball.at)])
      expect picture.at(place_at(ball.at)).style.background == warning_color
      expect picture.at(place_at(ball.at)).char
        == if ticks > 50 { '3' } else if ticks > 25 { '2' } else { '1' }
    }
  }
}

// Searches games for a moment when no ball is on the countdown, but something else is.
fn countdown_under(is_on: fn(Game, Place) -> Bool) -> Glyph? {
  for seed in 1..=1000 {
    for game in played(u64(seed)) {
      place = place_at((game.announced else continue).ball.at)
      if is_on(game, place) and not game.balls.any(ball => place_at(ball.at) == place) {
        return Picture(game).at(place)
      }
    }
  }

  none
}

test "a tail doesn't hide a countdown" {
  glyph = countdown_under((game, place) => {
    game.balls.any(ball => ball.reversed().path(6).any(point => place_at(point) == place))
  })

  expect glyph?.char is some('1'..='3')
}

test "nor does the chalk" {
  glyph = countdown_under((game, place) => halves_of(game.chalk.cell).has(place))
  expect glyph?.char is some('1'..='3')
}

test "a beetle that stands where a ball will enter still sees the countdown" {
  var game = Game(1)
  for direction in List.filled(11, Direction.left) + List.filled(6, Direction.up) {
    game.plan_step(direction)
    game.tick()
    game.tick()
  }

  picture = Picture(game)
  expect halves_of(game.beetle.cell).map(half => picture.at(half).char) == ['2', '{']
}

test "the first ball's path is dotted, and the dots march the way that it will roll" {
  var game = Game(1)
  for first in [1, 1, 1, 2, 2, 2, 3, 3, 3, 1] {
    points = List.filled_by(8, i => Point { x: -23_000 + 700 * (first + 3 * i), y: -13_000 })
    countdown = place_at(Point { x: -23_000, y: -13_000 })
    shown = points.filter(point => place_at(point) != countdown).map(point => dot_at(point))
    expect Picture(game).dots(warning_color) == Set.of(shown)
    game.tick()
  }
}

test "a later ball rolls over the characters that were dotted for it" {
  moments = played(u64(each(1..=6)))
  var dotted = 0
  for at in 0..moments.size by 11 {
    (ball, _) = next_entry(moments, at) else break
    path = Set.of(ball.path(24).map(point => place_at(point)))
    for (x, y) in Picture(moments[at]).dots(warning_color) {
      expect path.has((x / 2, y / 4))
      if not moments[at].balls.is_empty() { dotted += 1 }
    }
  }

  expect dotted > 30
}

// The ring and the arrow.

test "the ring is three and a half cells from the beetle, and is gone while a shove has to wait" {
  expect Picture(Game(1)).dots(ring_color).size == 16
  for game in sample() {
    picture = Picture(game)
    center = game.beetle.cell.center()
    ring = picture.dots(ring_color)
    expect ring.is_empty() == not game.can_shove()

    // A dot is 500 across, so its middle is within 354 of any point that it stands for.
    for (x, y) in ring {
      (across, down) = ((x - 74) * 500 + 250 - center.x, (y - 40) * 500 - 750 - center.y)
      expect (F64(across).hypot(F64(down)) - 7000.0).abs() < 355.0
    }
  }
}

// A shove in each direction that would leave its ball clear of the den.
fn shoves_that_clear() -> List<Game> {
  Direction.all.map(way => {
    ball = ball_at(4000 * way.across, 10_000 + 4000 * way.downward, :up)
    game_with([ball], beetle: (0, 5), den: (10, 0))
  })
}

test "there's an arrow just when a shove would turn a ball, a cell from it the way it then goes" {
  var arrows_seen = Set<Char>()
  for before in [u64(1), 2, 3, 4].flat_map(seed => played(seed)) + shoves_that_clear() {
    if before.aim() is none and before.now % 23 != 0 { continue }

    picture = Picture(before)
    arrows = picture.places_of(glyph => glyph.is_arrow())
    aim = before.aim() else {
      expect arrows.is_empty()
      continue
    }

    var after = copy before
    after.shove()
    ball = after.balls[aim.index]
    (x, y) = (ball.velocity.x.sign(), ball.velocity.y.sign())
    place = place_at(beside(ball, aim.direction))
    Glyph { char, style } = picture.at(place)
    if picture.at(place).is_ball() or char.is_digit() { continue }

    expect arrows == Set.of([place])

    // It's doubled just when there's a den, and the shove leaves that ball clear of it.
    is_doubled = after.dens.current is not none and not reaches_den(after, ball)
    [left, right, up, down] = if is_doubled { ['⇐', '⇒', '⇑', '⇓'] } else { ['←', '→', '↑', '↓'] }
    expect char == if x < 0 { left } else if x > 0 { right } else if y < 0 { up } else { down }
    expect style.color == ball_color(ball.territory.shape())
    arrows_seen.add(char)
  }

  expect arrows_seen.size == 8
}

test "the picture has room for the arrow, wherever a ball meets the cushion" {
  direction = each(Direction.all)
  for step in 0..72 {
    angle = F64(step) * tau / 72.0
    at = Point { x: nearest(32_999.0 * angle.cos()), y: nearest(18_499.0 * angle.sin()) }
    ball = Ball(at, toward(:right))
    var picture = Canvas(_ => plain_felt), frame = Frame.new((74, 21))
    draw_aim(edit picture, ball, Aim { index: 0, direction, spares_den: false })
    picture.show(edit frame)
    (column, row) = place_at(beside(ball, direction))
    expect frame.text().lines()[row].char_list()[column] == arrow(direction, false)
  }
}

test "a ball that would be shoved at the cushion beside it has an arrow too" {
  var game = Game(1)
  for direction in List.filled(10, Direction.left) + List.filled(4, Direction.up) {
    game.plan_step(direction)
    game.tick()
    game.tick()
  }

  // The first ball enters just under the cushion, and rolls by above the beetle.
  while game.aim() is none { game.tick() }
  expect game.aim()?.direction == :up and game.balls[0].at.moved(0, -2000) is none
  expect Picture(game).places_of(glyph => glyph.char == '↑').size == 1
}

// The beetle.

test "the beetle blinks while it can't be hit, and stays hurt at the end" {
  var blinks = Set<Bool>()
  for game in played(u64(each(1..=3))) {
    if game.now % 5 != 0 and not game.is_over() { continue }

    picture = Picture(game)
    is_hurt = halves_of(game.beetle.cell).any(half => picture.at(half).char is '>' | '<')
    if game.is_over() {
      expect is_hurt
    } else if game.is_dazed() {
      blinks.add(is_hurt)
    } else {
      expect not is_hurt
    }
  }

  expect blinks.size == 2
}

test "the beetle looks sheltered just on a safe cell, in turn with the flash of a hit" {
  var seen = Set<(Text, Bool)>()
  for game in [u64(1), 2, 3, 4, 5, 6].flat_map(seed => played(seed)) {
    if game.now % 3 != 0 { continue }

    is_safe = expected_look(game, game.beetle.cell).1 == "· "
    (chars, color) = if game.is_over() or (game.is_dazed() and game.now % 8 < 4) {
      ("><", Color.numbered(196))
    } else if is_safe {
      ("@@", Color.numbered(46))
    } else {
      ("}\{", Color.numbered(214))
    }

    picture = Picture(game)
    expect picture.places_of(glyph => glyph.char == '@').size == chars.count("@")
    for half, place in halves_of(game.beetle.cell) {
      glyph = picture.at(place)
      if not is_safe and (glyph.is_ball() or glyph.char.is_digit()) { continue }

      expect (glyph.char, glyph.style.background) == (chars.char_list()[half], color)
    }

    if game.is_dazed() { seen.add((chars, is_safe)) }
  }

  expect seen.size == 4
}

test "the sheltered beetle can't pass for another look, the chalk or the floor, in any palette" {
  sheltered = BeetleLook.sheltered
  others = [BeetleLook.exposed, :hurt]
  for char in sheltered.chars {
    expect char is not '[' | ']' and others.all(other => not other.chars.has(char))
  }

  // Its own ink has to show against it too.
  ink = Picture(Game(1)).at((36, 10)).style.color
  color =
    each(others.map(other => other.background) + [chalk_style.background, ink] + floor_colors())
  style = Style { color, background: sheltered.background }
  reduced = as_sent(style, :ansi16)
  expect Glyph { char: '@', style }.stands_out() and reduced.color != reduced.background
}

// Dens and strays.

// Moments from several games, and from dens that are clear, closing and all but clear.
fn den_sample() -> List<Game> {
  sample() + [game_beside_clear_den(1, 3), game_with_closing_den(), game_with_one_stray()]
}

test "just the den's cells have boxes, which stand out and tell each kind of floor without color" {
  var boxes_seen = Set<Char>()
  for game in den_sample() {
    picture = Picture(game)
    cells = floor.cells.filter(cell => game.dens.current is some(den) and den.has(cell))
    expect Set.of(cells.map(cell => halves_of(cell)[1]))
      .has_all(picture.places_of(glyph => glyph.is_box()))
    for cell in cells {
      glyph = picture.at(halves_of(cell)[1])
      if cell == game.beetle.cell or cell == game.chalk.cell { continue }
      if glyph.is_ball() or glyph.is_arrow() or glyph.is_bracket() { continue }

      box = match expected_look(game, cell).1 {
        "· " => '⊡'
        "× " => '⊠'
        "░░" => '▨'
        else => '□'
      }

      reduced = as_sent(glyph.style, :ansi16)
      expect glyph.char == box and glyph.stands_out() and reduced.color != reduced.background
      boxes_seen.add(box)
    }
  }

  expect boxes_seen.size == 4
}

test "the den doesn't hide the beetle or the chalk" {
  game = game_with([ball_at(9000, 0, :right)], beetle: (3, 6), den: (4, 7))
  expect Picture(game, :no_color).text((3, 6), (5, 8)) == ["}\{ □ □", " □ □ □", " □[] □"]
}

test "just the strays are reversed and in brackets, which give way to all that matters more" {
  var counts = Set<Int>()
  for game in den_sample() + [game_with_full_status()] {
    picture = Picture(game)
    var reversed = Map<Place, Bool>(), brackets = Map<Place, Char>()
    for ball in game.balls {
      (column, row) = place_at(ball.at)
      reversed[(column, row)] = reaches_den(game, ball)
      if reaches_den(game, ball) {
        brackets[(column - 1, row)] = '('
        _ = brackets.get_or_insert((column + 1, row), ')')
      }
    }

    covered =
      [game.beetle.cell, game.chalk.cell].flat_map(cell => halves_of(cell).map(half => half))
    brackets.retain((place, _) => {
      glyph = picture.at(place)
      not (covered.has(place) or glyph.is_ball() or glyph.is_arrow() or glyph.char.is_digit())
    })

    reversed.retain((_, is_reversed) => is_reversed)
    expect picture.places_of(glyph => glyph.style.reverse) == Set.of(reversed.keys())
    expect picture.places_of(glyph => glyph.is_bracket()) == Set.of(brackets.keys())
    for place, bracket in brackets {
      glyph = picture.at(place)
      reduced = as_sent(glyph.style, :ansi16)
      expect glyph.char == bracket and glyph.stands_out() and reduced.color != reduced.background
    }

    counts.add(reversed.size)
  }

  expect [0, 1, 2, 3, 12].all(count => counts.has(count))
}

test "without color, the characters show the den, its safe cells and which ball is the stray" {
  picture = Picture(game_with_one_stray(), :no_color)
  expect picture.text((8, -1), (12, 1)) == ["⡀  □·⊡·⊡· ", " ←(◆)⊡@@· ", "⠁  □·⊡·⊡· "]
  expect picture.places_of(glyph => glyph.is_bracket()) == Set.of([(54, 10), (56, 10)])
  expect picture.places_of(glyph => glyph.style.reverse) == Set.of([(55, 10)])
}

test "a stray's brackets don't hide the beetle, the chalk or another ball" {
  balls = [4000, 9000, 12_000, 13_000].map(x => ball_at(x, 16_000, :down))
  picture = Picture(game_with(balls, beetle: (3, 8), den: (0, 0)))
  expect picture.text((1, 8), (7, 8)) == [" ⇐(◆}\{[]◆)(◆◆)"]
}

// Colors that can be told apart.

test "no two kinds of floor or of ball have the same color, in any palette" {
  palette = each(palettes)
  sent = (floor_colors() + Shape.all.map(ball_color)).map(
    color => as_sent(Style { color }, palette).color
  )
  expect sent.all(color => sent.count(other => other == color) == 1)
}

test "every kind of floor shows its pattern, and the cushion and any dots, in any palette" {
  palette = each(palettes)
  felt = each([plain_felt, safe_felt, closing_felt] + Shape.all.map(shaded_felt))
  var picture = Canvas(_ => felt), frame = Frame.new((74, 21))
  for at, color in [ring_color, warning_color] + Shape.all.map(ball_color) {
    picture.dot(Point { x: 2000 * at, y: 0 }, color)
  }

  picture.show(edit frame)
  for run in frame.runs().join([]) {
    style = as_sent(run.style, palette)
    expect run.text.is_blank() or style.color != style.background
  }
}

test "in 16 colors, the floor that the first ball will take is marked so that it can be seen" {
  glyph = Picture(Game(1), :ansi16).at(halves_of(Cell { column: 0, row: -7 })[0])
  expect glyph.char == '×' and glyph.style.color != glyph.style.background
}

test "in 16 colors, a ball that's shoved around the middle isn't shaded like the refuge" {
  var game = Game(1)
  while game.aim()?.direction != :right {
    if game.beetle.cell.row > -5 and game.now % 2 == 0 { game.plan_step(:up) }
    game.tick()
  }

  game.shove()
  picture = Picture(game, :ansi16)
  (refuge, shaded) = (picture.at((36, 10)), picture.at((36, 18)))
  expect (refuge.char, shaded.char) == ('·', '░')
  expect shaded.style.background != refuge.style.background
}

test "nothing is drawn in the color that's behind it" {
  for game in sample() {
    expect Picture(game)
      .places_of(glyph => glyph.char != ' ' and glyph.style.color == glyph.style.background)
      .is_empty()
  }
}

test "a ball can be seen as it rolls over the chalk" {
  var game = Game(1)
  while not game.balls.any(ball => game.chalk.cell.has(ball.at)) { game.tick() }
  picture = Picture(game)
  glyphs = halves_of(game.chalk.cell).map(half => picture.at(half))
  expect glyphs.any(glyph => glyph.is_ball() and glyph.stands_out())
}

// Returns the cells where a ball or the arrow has something other than floor under it.
fn overlaps(game: Game) -> List<Cell> {
  var points = game.balls.map(ball => ball.at)
  var cells: List<Cell> = [game.chalk.cell, game.beetle.cell]
  if game.aim() is some(aim) { points.push(beside(game.balls[aim.index], aim.direction)) }
  if game.announced is some(next) {
    cells.extend(floor.cells.filter(cell => cell.has(next.ball.at)))
  }

  cells.filter(cell => points.any(point => cell.has(point)))
}

test "every ball and arrow stands out in any palette, whatever it's drawn over" {
  var moments = sample(), covered = Set<Text>()
  for seed in 1..=20 {
    for game in played(u64(seed)) {
      cell = overlaps(game).first() else continue
      moments.push(game)
      covered.add(
        if cell == game.chalk.cell {
          "chalk"
        } else if cell == game.beetle.cell {
          "beetle"
        } else {
          "countdown"
        }
      )
    }
  }

  expect covered.size == 3
  for game in moments {
    for glyph in Picture(game).rows.join([]) {
      if not glyph.is_ball() and not glyph.is_arrow() { continue }

      reduced = as_sent(glyph.style, :ansi16)
      expect glyph.stands_out() and reduced.color != reduced.background
    }
  }
}
