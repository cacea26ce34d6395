// These tests read the drawn characters back as a player would. They work out where things belong
// without the canvas's own arithmetic, so a slip in that shows here.
import random
import extra/tui { Frame }

// A character's column and row. The middle cell is columns 36 and 37 of row 10.
type Place = (Int, Int)

fn place_at(point: Point) -> Place {
  (37 + Int(point.x).floor_div(1000), 10 + (point.y + 1000).floor_div(2000))
}

fn halves_of(cell: Cell) -> [Place; 2] {
  [(36 + 2 * cell.column, 10 + cell.row), (37 + 2 * cell.column, 10 + cell.row)]
}

data Glyph { char: Char, style: Style }
type Picture { rows: List<List<Glyph>> }

fn Picture.new(game: Game) -> Picture {
  var frame = Frame.new((74, 21))
  draw(game).show(edit frame)
  Picture {
    rows: frame.runs().map(runs => {
      runs.flat_map(run => run.text.char_list().map(char => Glyph { char, style: run.style }))
    }),
  }
}

fn Picture.at(self, place: Place) -> Glyph { @rows[place.1][place.0] }

fn Picture.places_of(self, is_wanted: fn(Glyph) -> Bool) -> Set<Place> {
  var places = Set<Place>()
  for row, glyphs in @rows {
    for column, glyph in glyphs {
      if is_wanted(glyph) { places.add((column, row)) }
    }
  }

  places
}

fn Glyph.is_ball(self) -> Bool { @char is '●' | '◆' | '✱' }

// Plays a game with random keys, and returns it as it was before each tick and at the end.
fn played(seed: u64) -> List<Game> {
  var game = Game(seed), rng = random.new(seed), moments = List<Game>(), way = Direction.up
  while not game.is_over() {
    if rng.below(12) == 0 { way = Direction.all[rng.below(4)] }
    game.walk(way)
    if rng.below(if game.aim() is none { 60 } else { 5 }) == 0 { game.shove() }
    moments.push(game)
    game.tick()
  }

  moments + [game]
}

// Moments from several games. Drawing every tick would be slow.
fn sample() -> List<Game> {
  [u64(1), 2, 3, 4, 5, 6].flat_map(seed => played(seed).filter(game => game.now % 23 == 0))
}

test "each ball is drawn just where it is, with the sign for its kind of territory" {
  var signs_seen = Set<Char>()
  for game in sample() {
    var expected = Map<Place, Char>()
    for ball in game.balls {
      expected[place_at(ball.at)] = match ball.territory.shape() {
        :around_middle => '●'
        :between_ends => '◆'
        :whole_table => '✱'
      }
    }

    picture = Picture(game)
    expect picture.places_of(glyph => glyph.is_ball()) == Set.of(expected.keys())
    for place, sign in expected {
      expect picture.at(place).char == sign
      signs_seen.add(sign)
    }
  }

  expect signs_seen.size == 3
}

test "no ball is ever seen on the colors of a refuge" {
  for game in sample() {
    picture = Picture(game)
    for place in picture.places_of(glyph => glyph.is_ball()) {
      expect picture.at(place).style.background != safe_felt.background
    }
  }
}

test "a life is only lost to a ball that's seen in the beetle's cell, just before or after" {
  moments = played(u64(each(1..=10)))
  var hits = 0
  for at in 1..moments.size {
    (before, after) = (moments[at - 1], moments[at])
    if after.lives == before.lives { continue }

    hits += 1
    halves = halves_of(after.beetle.cell)
    expect [before, after].any(game => halves.any(half => Picture(game).at(half).is_ball()))
    expect halves.all(half => Picture(before).at(half).style.background != safe_felt.background)
    expect halves.all(half => Picture(after).at(half).style.background is :numbered(196 | 214))
  }

  expect hits == 3
}
