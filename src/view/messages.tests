import ../ball { Ball, toward }
import ../chalk { chalk_at }
import ../den { Den, Dens }
import ../game { ball_at, first_balls, game_with, with_endless_lives, without_den }
import ../setups {
  game_beside_clear_den, game_dazed_in_den, game_with_closing_den, game_with_one_stray,
}

// The advice.

const rows_advice = "To clear the den, shove strays ⇐ or ⇒ in the top or bottom three rows."
const other_advice = "If a stray never comes to the top or bottom rows, shove it another way."

test "after a touch, and with no den, the advice is to run for the chalk" {
  var player = Player(1)
  player.wait(75)
  expect player.screen().contains("Watch for a gap")
}

test "it's the den that brings the advice on strays, and not a small refuge" {
  var small_refuges = 0
  for seed in 1..=20 {
    var game = Game(u64(seed))
    while not game.is_over() {
      game.tick()
      if game.now % 50 != 0 or game.announced is not none or refuge_size(game) >= 16 { continue }

      // A refuge that small always brings a den. There's none only from a shove to the next tick.
      expect advice(game).text == if game.now % 400 < 300 { rows_advice } else { other_advice }
      has_bonus = game.chalk.has_touched or game.ground(game.chalk.cell) is :safe
      expect advice(without_den(game)).text
        .starts_with(if has_bonus { "Watch for a gap" } else { "Touch the dotted refuge" })
      small_refuges += 1
    }
  }

  expect small_refuges > 0
}

test "the advice is to run to a den with no strays, and then for 50 ticks says what it won" {
  (lives, news) =
    each((2, "You won the den: 9 points and a life!"), (3, "You won the den: 9 points!"))
  var player = player_in(game_beside_clear_den(3, lives))
  expect player.message() == "No strays are left. Run to the den!"
  player.press("d")
  for _ in 0..50 {
    player.wait(1)
    expect player.message() == news
  }

  player.wait(1)
  expect player.message().starts_with("Watch for a gap")
}

test "a win is reported before the next den's advice" {
  var player = player_in(game_dazed_in_den())
  player.press(" ")
  player.wait(50)
  expect player.message() == "You won the den: 3 points and a life!"
  player.wait(1)
  expect player.message().starts_with("To clear the den")
}

test "a countdown comes before a den's advice, and before a win" {
  var player = player_in(game_with_closing_den())
  expect player.message().starts_with("New ball in 3")

  // The first tick wins this den, and the second announces a ball.
  player.app.game = game_with(first_balls(1), den: (0, 0), announces_at: 2)
  player.app.game.tick()
  expect player.message().starts_with("You won")
  player.wait(1)
  expect player.message().starts_with("New ball in 3")
}

test "the shove that's advised clears any den, from anywhere in the rows that it names" {
  var player = player_in(game_with_one_stray())
  player.session.resize((74, 24))
  expect player.message()
    == "To clear the den, shove strays ⇐ or ⇒ in the top or bottom three rows."

  opening = Game(1)
  dens = floor.cells
    .map(middle => Den { middle })
    .filter(den => den.cells().all(cell => opening.ground(cell) is :safe))
  way = each(Direction.left, :right)
  offset = each(-1000, 0, 999)
  for cell in floor.cells.filter(cell => cell.row.abs() >= 7) {
    at = cell.center().moved(offset, offset) else continue
    territory = Ball(at, toward(way)).territory
    expect dens.all(den => den.is_spared_by(territory))
  }
}

test "in the last 100 ticks of every 400, the advice on strays is to try another way" {
  var player = Player(7)
  player.session.resize((each(80, 74), 24))
  for (tick, message) in [
    (299, rows_advice),
    (300, other_advice),
    (349, other_advice),
    (350, "New ball in 3. It will take any floor marked ×."),
    (425, rows_advice),
    (699, rows_advice),
    (700, other_advice),
    (799, other_advice),
    (800, rows_advice),
  ] {
    while player.app.phase is :playing and player.app.game.now < tick { player.app.tick() }
    expect player.message() == message
  }
}

test "however the countdowns fall, no stray lasts a whole cycle without both kinds of advice" {
  var game = with_endless_lives(Game(each(u64(1), 2, 7))), said = List<Text>()
  while game.now < 4000 {
    game.tick()
    if game.strays().is_empty() { said.clear() } else { said.push(advice(game).text) }
    if game.now % 400 == 399 and said.size >= 400 {
      expect said.last_items(400).has(rows_advice) and said.last_items(400).has(other_advice)
    }
  }

  expect said.size >= 400
}

// The final score.

// Wins a den with each of these numbers of balls, and leaves the beetle a tick from its last hit.
fn game_about_to_end(chalk_score: Int, pieces: Int, ball_counts: [Size]) -> Game {
  var dens = Dens(1)
  for count in ball_counts {
    var game = game_with(first_balls(count), den: (0, 0), dens: dens)
    game.tick()
    dens = game.dens
  }

  chalk = chalk_at(4, 8, score: chalk_score, gathered: pieces)
  game_with([ball_at(-700, 0, :right)], dens: dens, chalk: chalk, lives: 1)
}

test "the final score and the best include the dens, and the next game starts without one" {
  var player = player_in(game_about_to_end(11, 4, [2, 3]))
  player.session.resize((74, 24))
  player.wait(1)
  expect player.message() == "Squashed! Score 26: 4 pieces of chalk and 2 dens. Best 26."
  player.press("\r")
  dens = player.app.game.dens
  expect dens.current is none and dens.last_won is none and dens.won == 0
  expect player.status().starts_with("Score 0 ") and not player.status().contains("Strays")
}

test "the final score counts one piece and one den in the singular" {
  var player = player_in(game_about_to_end(1, 1, [1]))
  player.wait(1)
  expect player.message() == "Squashed! Score 4: 1 piece of chalk and 1 den. Best 4."
}

test "the final score fits 74 columns with four digits in each of its numbers" {
  var player = player_in(game_about_to_end(6999, 1000, List.filled(1000, 1)))
  player.session.resize((74, 24))
  player.wait(1)
  expect player.message()
    == "Squashed! Score 9999: 1,000 pieces of chalk and 1,000 dens. Best 9999."
}

test "the best score outlasts a worse game" {
  var player = Player(1)
  player.walk("ddddssssssss")
  player.play_to_end()
  player.press("\r")
  player.play_to_end()
  expect player.screen().contains("Score 0: 0 pieces of chalk and 0 dens. Best 1.")
}

// The line of keys.

test "the line of keys has the dash" {
  var player = player_at(each(Phase.title, :playing))
  player.session.resize((74, 24))
  expect player.help() == "arrows walk   f dash   space shove   p pause   q quit"
}
