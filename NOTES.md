# Notes

## Open questions
None.

## Rules that must always hold
1. A cell that's shown as safe lies wholly outside every ball's territory.
2. A ball never leaves the table, and never leaves its territory unless I shove it, however long it rolls.
3. I never lose a life on a safe cell, or to a ball that isn't in my cell.
4. Balls pass through each other and through me. One changes course only at the cushion, where it bounces as off a mirror, or when I shove it.
5. Every new ball is announced exactly 75 ticks (3 seconds) before it enters, and it enters where and how it was announced.
6. A shove turns only one ball, which is within my reach, and the floor that's then shaded is that ball's new territory.
7. The beetle has its sheltered look only on a safe cell, and always has it there, but for the flash of a hit.
8. No game time passes from Ctrl-Z until I resume the game by a key, and at most a second of it passes once the terminal has stopped taking output.
9. A piece of chalk scores 1, and 1 more for each ball in play if I've touched a safe cell since the last piece.
10. A den is won only with the beetle in it and all nine cells safe, and never without a shove since it appeared.
11. After a shove on a doubled arrow, that ball isn't a stray. After one on a plain arrow, while there's a den, it is.
12. A dash never takes me more than three cells, or off the floor.
13. Two dashes in a game are never fewer than 25 ticks apart.
14. `q` alone, however often I press it, never quits from a game that's being played.
15. "Next chalk" is what the piece would score if I were put on it now.

## Other rules
These are the ones that neither SPEC.md nor README.md gives.

### Balls and shoves
- The first ball is the same in every game. The rest set off from a random place by the cushion. The wait from one's entry to the next announcement grows from 3 seconds to 11.
- A ball ends its tick where it meets the cushion. Its bounce is within half a degree of a mirror's, with two exceptions. One that's nearly head on may be up to 3.5 degrees off, to undo rounding. A ball that grazes the cushion leaves at up to 10 degrees to it, so that it can't cling there.
- A shove takes the older of two balls that are as near. A ball that's exactly diagonal goes left or right.

### Steps and dashes
- The beetle walks at most one cell every 2 ticks. A dash that's cut short still starts that wait, and the wait for the next dash, in full.
- A dash's way is fixed when `f` is pressed. A walking key between that and the tick loses its step, but sets the way of the next dash, and a second `f` in that time is too soon. A dash that's waiting when the game is paused happens on the first tick after the pause.
- An `f` that's ignored isn't remembered, starts no wait and drops no step. While no game is being played, `f` is ignored, and a walking key doesn't set a dash's way.
- A ball is in a dash's way if it's in a cell that the dash enters, just before or after it rolls on that tick, or as it enters the table.

### Chalk and dens
- A touch counts even just after a hit. Chalk stays where it is when its cell becomes safe, and gathering it there is a touch for that piece and the next.
- There's one den at most, and it may lie under the beetle or the chalk. Its place is drawn by the seed, and the next can appear on the very tick that wins the last.
- A dazed beetle can win a den. A ball that enters on that tick counts toward the points, and one that's announced on it can close the den first.
- A ball that's only announced is never a stray, and adds nothing to the chalk's bonus.

### Pauses
- A game is held up once it has gone 300 ms without a tick. That pause stays as it is through a small window, and an Enter that was typed at the frozen screen ends it.
- A second `q` does nothing at "Quit this game?". In a window that's too small, `q` quits at once, even if that question is waiting behind it.

### The screen
- Only a ball can hide a countdown, which is drawn over the chalk, the tails and half of the beetle. Neither the den nor a stray's mark hides a ball, the beetle, the chalk, an arrow or a countdown. Both are drawn over the ring, the tails and the dotted path, and a bracket is drawn over a box. A stray whose brackets are both hidden is still reversed.
- The arrow is drawn on the cushion if need be. It's doubled whether or not its ball is a stray now.
- The beetle's look, the strays' marks, their count and the doubled arrow all change in the same frame as the floor does. The strays are counted just while there's a den.
- After a hit, `><` flashes in turn with whichever look applies, and it stays once the game is over.
- A tail trails along a ball's present course. So just after a shove or an entry, it isn't where the ball has been. The tails and the ring keep their look when there's no color.
- The advice line gives a countdown first, then for 50 ticks what the last den won, and then, while there's a den, how to clear it or to run there. Its other advice on strays takes the last 100 ticks of every 400 on the game's clock. With no den, it asks for a touch, unless the chalk already has its bonus.
- The game-over message counts the dens.
- Everything fits 74 by 24, even with a score of four digits and a dozen strays.
