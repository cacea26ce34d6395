# Safe Inside the Ellipse

A terminal game. You're a beetle, `}{`, gathering chalk, `[]`, on an oval table where the balls never stop and more keep coming. You have three lives.

A ball in an ellipse keeps to a territory. It either circles an empty middle (`●`) or stays away from both ends (`◆`), unless it runs through the foci and spares nothing (`✱`). Floor that's outside every territory is a refuge, and is dotted. While your own cell is safe, you curl up into a bright green `@@`. Anywhere else, even on floor marked `×`, you're an orange `}{`. After a hit you flash a red `><`.

    stet build
    tmp/main             # needs a UTF-8 terminal of at least 74 by 24
    tmp/main --seed 7    # the same seed brings the same games, if you play them the same way

| Key | What it does |
|-|-|
| Enter | Starts a game |
| Arrows, WASD or HJKL | Walk |
| f | Dashes up to three cells, the way of your last walking key |
| Space | Shoves the nearest ball inside your ring, the way that its arrow points |
| p | Pauses |
| Ctrl-Z | Suspends the program. A game comes back paused |
| q | Quits. While a game is being played, it pauses and asks first: `y` quits, and `p` or Enter resumes |
| Ctrl-C | Quits at once |

Capitals work too.

At most one step waits in each direction, so that the beetle stops when you let go of a key. A terminal can't tell a held key from presses that arrive together, as they may over a slow connection, so those lose steps: `ddd` in one burst walks one cell, and `dsd` walks right and down, but not right again. Presses of a key that arrive 120 ms apart all count.

- A shove sends a ball away from you, and briefly shades its new territory. A miss costs half a second.
- To clear the middle, shove balls sideways near the top or bottom. To clear the ends, shove them up or down near the middle. A mix of both kinds leaves at most a patch around each focus.
- Each new ball is counted down for three seconds. The refuge that it will take is marked `×`.
- Chalk is worth 1 point. If you've touched a refuge since the last piece, it's worth 1 more for each ball. So is a piece whose own cell is safe.

## If the screen freezes
A game that's held up for half a second or more, because the terminal takes no output or the program is stopped, pauses by itself and says "Paused: the screen was held up". A delay of under a fifth of a second never pauses it. Only Enter resumes this pause, so a `p` that you typed at the frozen screen can't set it going. A `q` that you typed there is ignored, and one quits once the pause is shown.

There are two limits:
- A connection that takes output without showing it can't be noticed, so the game plays on. If a terminal just stops reading, the system's own buffer does that for a few seconds.
- One that's too slow to keep up may count as held up.

## Dashing
A terminal waits a moment before it repeats a held key, so when you have to run, press a walking key and then `f`. On the next tick you go up to three cells that way, even if you've only just stepped. Any steps that were waiting are dropped.

- The cushion cuts a dash short, and it stops on the chalk.
- It's no safer than walking. A ball in your way costs a life, and the dash ends there. For two seconds after a hit you pass through balls unhurt.
- A refuge that you dash across counts as touched. To win a den, you have to end in it.
- You can dash once a second, which is 25 ticks. An `f` is ignored if it's too soon, if you've pressed no walking key in this game, or if the cushion is right ahead.

## Dens
A den is a patch of 3 by 3 white boxes, which appears once a ball spoils part of the first refuge. Herd every ball clear of it, and stand in it while all nine cells are safe. That scores 3 for each ball in play and gives back a life, up to three. The next den is at least 7 cells away.

- A den gives no shelter of its own. Each box shows its cell's floor: `⊡` is safe, `⊠` is closing, `▨` is shaded and `□` is none of those.
- A *stray* is a ball whose territory reaches the den. Its sign is reversed and in brackets, as in `(●)`, and the status line counts the strays.
- While there's a den, a doubled arrow, `⇑ ⇓ ⇐ ⇒`, means that the shove will leave that ball clear of it. A plain arrow means that the ball will be a stray.
- Shove a ball left or right while it's in the top or bottom three rows, and it will be clear of any den. It's the ball's row that counts, not yours. Most dens have easier ways too, so watch the arrow.
- If a stray never comes to the top or bottom rows, shove it another way. The advice line says so too, for 4 seconds in every 16.

## What's proved
A tick is one step of the game's clock, and there are 25 in a second.

The rules about waits and touches are proved from one tick to the next. That a new game starts them afresh, with no hit, shove or touch on record, is only tested.

**Balls**
- A ball is always on the table and in its territory, which only a shove changes. Rolling and bouncing never panic, however long they go on.
- Each ball rolls as it would alone, at a steady speed, and goes straight on unless that would take it off the table.
- It bounces where its line meets the cushion, to within a 2,000th of a cell along each axis, and never jumps ahead to get there.
- It leaves the cushion heading inward, within 6 degrees of a mirror's bounce, or within 0.6 if it came in at 45 degrees. The exception is a graze, which comes and goes at under 10 degrees to the cushion. The tighter bounds in NOTES.md are only tested.
- A ball enters exactly 75 ticks after it's announced, just as it was announced, and at no other time. The next announcement comes 75 to 275 ticks after it enters.

**Safety**
- No point of a cell that the game calls safe is in the territory of any ball, in play or announced. Every other cell is reached by a territory, at least on its rim.
- If a cell is safe before a tick, no ball is on it after that tick, and a beetle that ends the tick there loses no life.
- A tick takes one life if a ball is in the cell where the beetle ends up, just before or after the ball rolls. The exception is when the last hit was under 50 ticks ago. Nothing else takes a life.

**Dashing**
- No tick takes the beetle more than three cells, or off the floor. One with no dash takes it one cell at most.
- Two dashes in a game are at least 25 ticks apart.
- A dash comes on the tick after you ask for it, and goes straight, the way that you had last tried to walk. Asking changes nothing if it's too soon, if you haven't tried to walk in this game, or if the way is blocked.
- A dash goes three cells, unless its way is blocked, it reaches the chalk or a ball hits you. That only the cushion blocks the way is only tested.
- It never jumps the chalk. It jumps a ball only if the last hit was under 50 ticks ago.

**Shoves and chalk**
- A shove that's ready turns the nearest ball within three and a half cells, if there is one, and leaves the others alone. The ball goes up, down, left or right, whichever leads away from the beetle fastest. The next shove has to wait 12 ticks.
- Chalk is gathered and scored when a tick ends with the beetle on it, and at no other time. The next piece is on the floor, at least 7 cells from the last, on a cell that isn't safe then.
- A piece scores 1, and 1 more for each ball in play if the beetle has touched a safe cell since the last piece. A touch is being on one after any tick or after a shove that turns a ball, or dashing across one.
- The offer for the next piece is what it would score by that rule, if the beetle were put on it now. That the status line shows it as "Next chalk" is only tested.

**Dens**
- A game starts with no den. At the end of any tick with none, one appears if there's a place for it. Its nine cells were all safe as the game started, a ball in play reaches its middle, and that's at least 7 cells from the last den's. It stays there until it's won.
- A tick wins it just when it ends with the beetle in the den and all nine cells safe. That scores 3 for each ball in play and gives back one life, up to three. No other tick gives a life.
- No den is won without a shove that turned a ball since the den appeared.
- A ball is a stray just while its territory reaches a cell of the den. One that's shoved left or right while it's in the top or bottom three rows is always left clear of the den. Not every ball comes to those rows by itself.

**Pausing**
- Pausing stops a game that's being played, and changes nothing else in it. A tick then does nothing. That holds for a hold-up and for "Quit this game?" too. What brings each pause, and which keys end it, is only tested.

**The picture**
- Each cell's floor is given the right look: the safe color and the dot just when it's safe, and `×` just when it's closing. After a shove, the shading goes to just the cells that the ball's new territory reaches.
- Every ball has a ball's sign in the picture, on one of the two characters for its cell, and only another ball's sign can replace it.
- The beetle's cell has `@@` just when it's safe, but for the flash of a hit.
- Whenever a shove would turn a ball, there's an arrow a cell from that ball, on the side that it would be sent, unless a ball or a countdown is drawn there. It's doubled just when there's a den and that ball wouldn't be a stray after the shove.

The proofs stop short of the screen. Putting each cell's floor in its place, what else is drawn over it, copying the picture to the terminal and how its colors look there are only tested.

## What's only tested
- That there's a refuge at all. The proofs keep a ball in its territory, but would allow one that's too large.
- That the screen shows the picture, with no ball where there is none, and the right sign and color for each.
- The beetle's colors, its other two looks, and when it flashes.
- That the kinds of floor and of ball look different, as does the sheltered beetle from its other looks and the chalk, and that balls and marks show against what's behind them, in 16 colors or 256.
- The countdown, the dotted path, the ring, which way the arrow points, the tails, the cushion, the status line and the advice.
- The den's boxes, the strays' marks and their count, and that the score and the best score add the dens' points to the chalk's.
- That the search for a den's place covers the whole floor, that each place is as likely, and that dens don't change the balls or the chalk that a seed brings.
- That a tick lasts a 25th of a second, and what each key does, capitals too. Ctrl-Z and `fg` are tried under a real shell.
- That a game pauses when it's held up and not for a short delay, that no tick passes after Ctrl-Z, and that `q` alone never quits a game. Holds of many lengths are tried on a simulated terminal, and flow control and signals on a real one.
- That a ball never sticks to the cushion, that the wait between balls grows, and how long the shading lasts.
- Which step is taken and when, that a dash drops the steps that are waiting, and that the next comes 2 ticks after it. Whole games are compared with a plain model.
- That a game with no dash plays just as it did before there were dashes. Twelve are compared, tick by tick, with a record of the old program.
- That herding pays: a bot that herds outscores one that only shelters, which outscores one that only runs. One that follows the marks and the arrow wins dens.

## What's checked at run time
A new ball's place and angle come from sines and cosines, which the prover can't follow. So each one is checked to be on the table and at the right speed, and a failure would be a panic. It starts a tenth of a cell inside the cushion, where rounding moves it by under a 2,000th, and tests try many places and angles.
