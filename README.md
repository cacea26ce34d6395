# Safe Inside the Ellipse

This is a game for the terminal. You're a beetle on an oval table, gathering chalk while balls bounce around you. The balls never stop, more keep coming, and you have three lives.

A ball that bounces inside an ellipse keeps to one part of it, which is its *territory*, and floor that's outside every territory is a *refuge*. You survive by shoving the balls into paths that leave you a refuge, and you score by daring to leave it.

## Your first game
You need Stet, and a UTF-8 terminal of at least 74 columns by 24 rows. Build the game in this folder, and start it:

    stet build
    tmp/main --seed 7

1. Press Enter. You're the green `@@` in the middle of the dotted refuge, and the chalk is the `[]` near the bottom.
2. Wait three seconds for the first ball, `●`. It circles the refuge, and can't reach you there.
3. Tap `d` four times to walk right, and then `s` eight times to walk down onto the chalk. Two or three taps a second will get you there before the second ball enters.
4. The top line now starts with `Score 2`. That's 1 for the chalk, and 1 more for the ball in play, because you've been in a refuge. Another piece has appeared somewhere else.
5. Play on, or press `q` and then `y` to quit.

The same seed brings the same games, if you play them the same way. Leave out `--seed 7` to get different games each time.

## How to play
| Key | What it does |
|-|-|
| Enter | Starts a game. |
| Arrows, WASD or HJKL | Walk one cell. |
| Space | Shoves the nearest ball inside your ring, the way that its arrow points. |
| f | Dashes up to three cells, the way of your last walking key. |
| p | Pauses the game, or resumes it. Enter resumes it too. |
| q | Quits. While a game is being played, it pauses and asks first. Then `y` quits, and `p` or Enter resumes. |
| Ctrl-Z | Suspends the program. A game comes back paused, and any other screen comes back as it was. |
| Ctrl-C | Quits at once. |

Capitals work too, on every screen.

| Sign | What it is |
|-|-|
| green `@@` | You, curled up on a safe cell. |
| orange `}{` | You, anywhere else, even on floor that's marked `×`. |
| red `><` | You, flashing after a hit. |
| `[]` | The chalk. |
| `●` | A ball that circles an empty middle. |
| `◆` | A ball that stays away from both ends. |
| `✱` | A ball that runs through the foci, and spares nothing. |
| `·` | A *safe* cell, which is part of a refuge. |
| `×` | A *closing* cell. The next ball will take it, so it's no longer safe. |

### Dodging and shoving
A ball in your cell costs a life, and then you can't be hit for two seconds. Each new ball is counted down for three seconds, at the place where it will enter.

A shove sends a ball away from you, straight up, down, left or right, and briefly shades its new territory. After any shove, even a miss, the next has to wait half a second.

To clear the middle, shove balls sideways near the top or bottom. To clear the ends, shove them up or down near the middle. A mix of both kinds leaves at most a patch around each focus.

### Scoring chalk
A piece of chalk is worth 1 point. If you've *touched* a refuge since the last piece, by being on any safe cell, it's worth 1 more for each ball in play. So is a piece whose own cell is safe. "Next chalk", on the top line, says what the piece is worth now.

### Dashing
A terminal waits a moment before it repeats a held key, so when you have to run, press a walking key and then `f`. You go up to three cells that way, even if you've only just stepped, and any steps that were waiting are dropped.

- The cushion cuts a dash short, and a dash stops on the chalk.
- A dash is no safer than walking. A ball in your way costs a life, and the dash ends there. For two seconds after a hit, you pass through balls unhurt.
- A refuge that you dash across counts as touched.
- You can dash once a second. An `f` is ignored if it's too soon, if you've pressed no walking key in this game, or if the cushion is right ahead.

### Winning dens
A *den* is a patch of 3 by 3 white boxes, which appears once a ball spoils part of the first refuge. Herd every ball clear of it, and stand in it while all nine cells are safe. That adds 3 to your score for each ball in play, and gives back a life, up to three. A dash has to end in the den to win it. The next den is at least 7 cells away.

- A den gives no shelter of its own. Each box shows its cell's floor: `⊡` is safe, `⊠` is closing, `▨` is shaded and `□` is none of those.
- A *stray* is a ball whose territory reaches the den. Its sign is reversed and in brackets, as in `(●)`, and the top line counts the strays.
- While there's a den, a doubled arrow, `⇑ ⇓ ⇐ ⇒`, means that the shove will leave that ball clear of it. A plain arrow means that the ball will be a stray.
- Shove a ball left or right while it's in the top or bottom three rows, and it will be clear of any den. It's the ball's row that counts, not yours. Most dens have easier ways too, so watch the arrow.
- If a stray never comes to the top or bottom rows, shove it another way. The advice below the table says so too, for 4 seconds in every 16.

## If the terminal gets in the way
**A window that's too small** for the table pauses the game.

**Keys that arrive in a burst can lose steps.** At most one step waits in each direction, so that the beetle stops when you let go of a key. A terminal can't tell a held key from presses that arrive together, as they may over a slow connection. So `ddd` in one burst walks one cell, and `dsd` walks right and down, but not right again. Presses of a key that arrive 120 ms apart all count.

**A frozen screen pauses the game.** If it's held up for half a second or more, because the terminal takes no output or the program is stopped, it says "Paused: the screen was held up". A delay of under a fifth of a second never pauses it. Only Enter resumes this pause, so a `p` that you typed at the frozen screen can't set it going. A `q` that you typed there is ignored, and one quits once the pause is shown. There are two limits:
- A connection that takes output without showing it can't be noticed, so the game plays on. If a terminal just stops reading, the system's own buffer does that for a few seconds.
- A connection that's too slow to keep up may count as held up.

## What's proved, and what's only tested
Stet proves that the game is fair in the ways that matter most. A ball never leaves its territory unless you shove it, you never lose a life on a safe cell, and every new ball gives three seconds' warning. Shoves, dashes, chalk and dens are proved to follow their main rules.

The proofs stop short of the terminal. What each key does, the real clock, what brings a pause and what finally reaches your screen are only tested. So is the fact that there's a refuge at all.

These two commands check all of it:

    stet prove --thorough
    stet test --thorough --scripts

The rest of this page gives the details, a subject at a time. A *tick* is one step of the game's clock, and there are 25 in a second. The rules about waits and touches are proved from one tick to the next. That a new game starts them afresh, with no hit, shove or touch on record, is only tested.

### Balls
**Proved.** A ball is always on the table and in its territory, which only a shove changes. Each ball rolls as it would alone, at a steady speed, and goes straight on unless that would take it off the table. Rolling and bouncing never panic, however long they go on.

A ball bounces where its line meets the cushion, to within a 2,000th of a cell along each axis, and never jumps ahead to get there. It leaves heading inward, within 6 degrees of a mirror's bounce, or within 0.6 if it came in at 45 degrees. The exception is a graze, which comes and goes at under 10 degrees to the cushion.

A ball enters exactly 75 ticks after it's announced, just as it was announced, and at no other time. The next announcement comes 75 to 275 ticks after it enters.

**Only tested.** Tests check the tighter bounds on a bounce in NOTES.md, that a ball never sticks to the cushion, and that the wait between balls grows.

**Checked at run time.** A new ball's place and angle come from sines and cosines, which the prover can't follow. So each new ball is checked to be on the table and at the right speed, and a failure would be a panic. It starts a tenth of a cell inside the cushion, where rounding moves it by under a 2,000th, and tests try many places and angles.

### Safe cells and hits
**Proved.** No point of a cell that the game calls safe is in the territory of any ball, in play or announced. Every other cell is reached by a territory, at least on its rim. If a cell is safe before a tick, no ball is on it after that tick, and a beetle that ends the tick there loses no life.

A tick takes one life if a ball is in the cell where the beetle ends up, just before or after the ball rolls, unless the last hit was under 50 ticks ago. Nothing else takes a life.

**Only tested.** Tests check that there's a refuge at all. The proofs keep a ball in its territory, but would allow a territory that's too large.

### Steps and dashes
**Proved.** No tick takes the beetle more than three cells, or off the floor, and one with no dash takes it one cell at most. Two dashes in a game are at least 25 ticks apart.

A dash comes on the tick after you ask for it, and goes straight, the way that you had last tried to walk. Asking changes nothing if it's too soon, if you haven't tried to walk in this game, or if the way is blocked. A dash goes three cells, unless its way is blocked, it reaches the chalk or a ball hits you. It never jumps the chalk, and it jumps a ball only if the last hit was under 50 ticks ago.

**Only tested.** Tests check that only the cushion blocks the way, which step is taken and when, that a dash drops the steps that are waiting, and that the next step comes 2 ticks after it. Whole games are compared with a plain model. Twelve games with no dash are also compared, tick by tick, with a record of the program from before there were dashes.

### Shoves
**Proved.** A shove that's ready turns the nearest ball within three and a half cells, if there is one, and leaves the others alone. The ball goes up, down, left or right, whichever leads away from the beetle fastest. The next shove has to wait 12 ticks.

**Only tested.** Tests check how long the shading lasts, and that herding pays. A bot that herds outscores one that only shelters, which outscores one that only runs.

### Chalk
**Proved.** Chalk is gathered and scored when a tick ends with the beetle on it, and at no other time. The next piece is on the floor, at least 7 cells from the last, on a cell that isn't safe then.

A piece scores 1, and 1 more for each ball in play if the beetle has touched a safe cell since the last piece. A touch is being on one after any tick or after a shove that turns a ball, or dashing across one. The offer for the next piece is what it would score by that rule, if the beetle were put on it now.

**Only tested.** Tests check that the top line shows that offer as "Next chalk".

### Dens
**Proved.** A game starts with no den. At the end of any tick with none, one appears if there's a place for it. Its nine cells were all safe as the game started, a ball in play reaches its middle, and that's at least 7 cells from the last den's. It stays there until it's won.

A tick wins the den just when it ends with the beetle in the den and all nine cells safe. That scores 3 for each ball in play and gives back one life, up to three. No other tick gives a life. No den is won without a shove that turned a ball since the den appeared.

A ball is a stray just while its territory reaches a cell of the den. One that's shoved left or right while it's in the top or bottom three rows is always left clear of the den. Not every ball comes to those rows by itself.

**Only tested.** Tests check that the search for a den's place covers the whole floor, that each place is as likely, and that dens don't change the balls or the chalk that a seed brings. They check that the score and the best score add the dens' points to the chalk's, and that a bot that follows the marks and the arrow wins dens.

### Keys and pauses
**Proved.** Pausing stops a game that's being played, and changes nothing else in it. A tick then does nothing. That holds for a hold-up and for "Quit this game?" too.

**Only tested.** Tests check that a tick lasts a 25th of a second, what each key and its capital does, what brings each pause, and which keys end it. They check that a game pauses when it's held up and not for a short delay, that no tick passes after Ctrl-Z, and that `q` alone never quits a game. Holds of many lengths are tried on a simulated terminal. Flow control and signals are tried on a real one, and Ctrl-Z and `fg` under a real shell.

### The picture
**Proved.** Each cell's floor is given the right look. It has the safe color and the dot just when it's safe, and `×` just when it's closing. After a shove, the shading goes to just the cells that the ball's new territory reaches.

Every ball has a ball's sign in the picture, on one of the two characters for its cell, and only another ball's sign can replace it. The beetle's cell has `@@` just when it's safe, but for the flash of a hit.

Whenever a shove would turn a ball, there's an arrow a cell from that ball, on the side that it would be sent, unless a ball or a countdown is drawn there. It's doubled just when there's a den and that ball wouldn't be a stray after the shove.

**Only tested.** Everything else about the screen is left to tests:
- They check that each cell's floor is put in its place, what else is drawn over it, and that the picture is copied to the terminal. It shows no ball where there is none, and the right sign and color for each.
- They check the beetle's colors, its other two looks, and when it flashes.
- They check the countdown, the dotted path, the ring, which way the arrow points, the tails, the cushion, the den's boxes, the strays' marks and their count, the top line and the advice.
- They check how the colors look, in 16 colors or 256. The kinds of floor and of ball look different, the sheltered beetle can't pass for its other looks or the chalk, and balls and marks show against what's behind them.
