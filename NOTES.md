# Notes

## Open questions
None.

## Rules that must always hold
1. A cell that's shown as safe lies wholly outside every ball's territory.
2. A ball never leaves the table, and never leaves its territory unless I shove it, however long it rolls.
3. I never lose a life on a safe cell, or to a ball that isn't in my cell.
4. Balls pass through each other and through me. One changes course only at the cushion, where it bounces as off a mirror, or when I shove it.
5. Every new ball is announced exactly 75 ticks (3 seconds) before it enters, and it enters where and how it was announced.
6. A shove turns only one ball, which is within my reach, and the floor that's then shaded is that ball's new territory.
7. The beetle has its sheltered look only on a safe cell, and always has it there, but for the flash of a hit.
8. No game time passes from Ctrl-Z until I resume the game by a key, and at most a second of it passes once the terminal has stopped taking output.
9. A piece of chalk scores 1, and 1 more for each ball in play if I've touched a safe cell since the last piece.
10. A den is won only with the beetle in it and all nine cells safe, and never without a shove since it appeared.
11. After a shove on a doubled arrow, that ball isn't a stray. After one on a plain arrow, while there's a den, it is.
12. A dash never takes me more than three cells, or off the floor.
13. Two dashes in a game are never fewer than 25 ticks apart.
14. A game in which I never dash plays just as it did before there were dashes.
15. `q` alone, however often I press it, never quits from a game that's being played.
16. "Next chalk" is what the piece would score if I were put on it now.

## Other rules
- Floor that an announced ball will take is closing, and not safe.
- A shove goes straight up, down, left or right, away from the beetle.
- A ball rolls through the beetle.
- Stepping into a ball's cell costs a life, even if the ball leaves on that tick.
- A bounce is within half a degree of a mirror's, with two exceptions. One that's nearly head on may be up to 3.5 degrees off, to undo rounding. A ball that grazes the cushion leaves at up to 10 degrees to it, so that it can't cling there.
- A ball ends its tick where it meets the cushion.
- A shove reaches three and a half cells, and takes the nearest ball, or the older of two that are as near. A ball that's exactly diagonal goes left or right. After any shove, even a miss, the next has to wait 12 ticks.
- The beetle walks at most one cell every 2 ticks, and can't be hit for 2 seconds after a hit.
- A dash's way is fixed when `f` is pressed. A walking key between that and the tick loses its step, but sets the way of the next dash. A second `f` in that time is too soon.
- A walking key that's pressed while no game is being played doesn't set a dash's way.
- A dash that's waiting when the game is paused happens on the first tick after the pause.
- An `f` is ignored if its dash would come under 25 ticks after the last, before the game's first walking key, with the cushion right ahead, or while no game is being played. It isn't remembered, starts no wait and drops no step.
- A dash drops the steps that are waiting on its tick, and the next step can come 2 ticks after it. One that's cut short starts both waits in full.
- A ball is in a dash's way if it's in a cell that the dash enters, just before or after it rolls on that tick, or as it enters the table. A dazed beetle dashes on through it.
- The first ball is the same in every game, and circles the beetle. The rest set off from a random place by the cushion. The wait from one's entry to the next announcement grows from 3 seconds to 11.
- Whenever a shove would turn a ball, an arrow is drawn a cell from it, on the cushion if need be. Only a ball or a countdown can hide it.
- A tail trails along a ball's present course. So just after a shove or an entry, it isn't where the ball has been.
- Only a ball can hide a countdown. It's drawn over the chalk, the tails and half of the beetle.
- The ring and the tails keep their look when there's no color.
- The beetle's look changes in the same frame as the floor does. After a hit, `><` flashes in turn with whichever look applies, and it stays once the game is over.
- A window that's too small for the table pauses the game.
- A game is held up once it has gone 300 ms without a tick. That pause stays as it is through Ctrl-Z or a small window, and an Enter that was typed at the frozen screen ends it.
- A second `q` does nothing at "Quit this game?". In a window that's too small, `q` quits at once, even if that question is waiting behind it.
- Each capital does what its small letter does, on every screen.
- After Ctrl-Z, a game that was being played comes back paused. Any other screen comes back as it was.
- A new piece of chalk is at least 7 cells from the last, on a cell that isn't safe at that moment.
- Chalk stays where it is when its cell becomes safe, and earns the bonus there. The advice then asks for no touch.
- Any moment on a safe cell is a touch, even just after a hit, in the middle of a dash, or between a shove and the next tick. If the chalk's own cell is safe, it counts for that piece and the next. A ball that's only announced adds nothing to the bonus.
- There's one den at most, of 3 by 3 cells. It stays until it's won, gives no shelter, and may lie under the beetle or the chalk.
- At the end of any tick with no den, even the one that won the last, a den appears if there's a place, drawn by the seed from all of them. A place has all nine cells among the 263 that are safe as a game starts, a middle that a ball in play reaches, and that middle at least 7 cells from the middle of this game's last den.
- Dens have random numbers of their own, so they don't change the balls or the chalk that a seed brings.
- A den is won only as a tick ends, even by a dazed beetle, so a dash has to end in it. A ball that enters on that tick counts toward the points, and one that's announced on it can close the den first.
- A ball that's only announced is never a stray. The status line counts the strays just while there's a den.
- The strays' marks, their count and the doubled arrow change in the same frame as the floor does. The arrow is doubled whether or not its ball is a stray now.
- Neither the den nor a stray's mark hides a ball, the beetle, the chalk, an arrow or a countdown. Both are drawn over the ring, the tails and the dotted path, and a bracket is drawn over a box. A stray whose brackets are both hidden is still reversed.
- The advice line gives a countdown first, then for 50 ticks what the last den won, and then, while there's a den, how to clear it or to run there. The way that it names, in the top or bottom rows, is the same for every den. In the last 100 ticks of every 400 on the game's clock, it says in its place to shove a stray another way if it never comes to those rows.
- The score and the best score include the dens' points, and the game-over message counts the dens.
- Everything fits 74 by 24, even with a score of four digits and a dozen strays.
