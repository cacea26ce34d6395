// A sitting at the table: one game after another.
import random
import ./game { Game }

pub type Phase = playing | over

pub type App { pub game: Game, pub readonly phase: Phase = :playing, seeds: random.Rng }

// The same seed gives the same games.
pub fn App.new(seed: u64) -> App {
  var seeds = random.new(seed)
  game = Game(seeds.next())
  App { game, seeds }
}

pub fn App.tick(edit self) {
  if @phase is not :playing { return }
  @game.tick()
  if @game.is_over() { @phase = :over }
}

pub fn App.play_again(edit self) {
  @game = Game(@seeds.next())
  @phase = :playing
}
