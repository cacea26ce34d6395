// A sitting at the table: one game after another.
import random
import ./game { Game }

// A game is `held_up` if it has paused by itself, because the screen couldn't keep up. It's
// `asking` while the player is asked whether to quit it.
pub type Phase = title | playing | paused | held_up | asking | over

pub type Pause = Phase where it is :paused | :held_up | :asking

pub type App {
  pub game: Game,
  pub readonly phase: Phase = :title,
  // The highest score of the games that have ended.
  pub readonly best: Int = 0,
  seeds: random.Rng,
}

// The same seed gives the same games.
pub fn App.new(seed: u64) -> App {
  var seeds = random.new(seed)
  game = Game(seeds.next())
  App { game, seeds }
}

// Starts, resumes or plays again.
pub fn App.play(edit self) {
  if @game.is_over() { @game = Game(@seeds.next()) }
  @phase = :playing
}

pub fn App.pause(edit self, kind: Pause = :paused) {
  claim identical(self, App { ..old self, phase: @phase })
  claim @phase == if old @phase is :playing { kind } else { old @phase }

  if @phase is :playing { @phase = kind }
}

pub fn App.tick(edit self) {
  // Time passes just while a game is being played.
  claim if old @phase is :playing {
    @game.now == old @game.now + 1
  } else {
    identical(self, old self)
  }

  if @phase is not :playing { return }
  @game.tick()
  if @game.is_over() {
    @phase = :over
    @best = max(@best, @game.score())
  }
}
