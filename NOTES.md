# Notes

## Open questions
The brief leaves these open. Each has the answer that the game uses today.

- **Is a cell safe if a ball that's announced, but not yet in, will cross it?** No. It's shown as closing, so that a safe cell never turns deadly without the full warning.
- **Which way does a shove send a ball?** Away from the beetle, and straight up, down, left or right. An exact angle would change too fast for a person to aim it.
- **Does a ball bounce off the beetle?** No, since only the cushion and a shove may turn it. It takes a life and rolls on.
- **Does stepping into a cell on the tick that a ball leaves it cost a life?** Yes, or the two could swap cells unharmed. It could cost one only when they do swap.
- **May chalk lie in the refuge?** Yes, if a shove makes its cell safe after it's placed. It then earns the bonus at no risk. It could move out instead.
- **Should the beetle show what kind of floor it's on?** It doesn't. It covers its cell, so at the edge of a refuge I can't see whether I'm safe.
- **Should Ctrl-Z pause the game?** It doesn't. Time stops while the program is suspended, and the balls roll again at once on `fg`.
- **Should capital letters work as keys?** They don't, so with Caps Lock on, the letters don't walk, pause or quit.
- **Should the ring and the tails differ more from a refuge's dots when there's no color?** With NO_COLOR, only their place in the character tells them apart.

## Rules that must always hold
1. A cell that's shown as safe lies wholly outside every ball's territory.
2. A ball never leaves the table, and never leaves its territory unless I shove it, however long it rolls.
3. I never lose a life on a safe cell, or to a ball that isn't in my cell.
4. Balls pass through each other and through me. One changes course only at the cushion, where it bounces as off a mirror, or when I shove it.
5. Every new ball is announced exactly 75 ticks (3 seconds) before it enters, and it enters where and how it was announced.
6. A shove turns only one ball, which is within my reach, and the floor that's then shaded is that ball's new territory.

## Other rules
- A bounce is within half a degree of a mirror's, with two exceptions. One that's nearly head on may be up to 3.5 degrees off, to undo rounding. A ball that grazes the cushion leaves at up to 10 degrees to it, so that it can't cling there.
- A ball ends its tick where it meets the cushion.
- A shove reaches three and a half cells, and takes the nearest ball, or the older of two that are as near. A ball that's exactly diagonal goes left or right. After any shove, even a miss, the next has to wait 12 ticks.
- The beetle walks at most one cell every 2 ticks, and can't be hit for 2 seconds after a hit.
- The first ball is the same in every game, and circles the beetle. The rest set off from a random place by the cushion. The wait from one's entry to the next announcement grows from 3 seconds to 11.
- Whenever a shove would turn a ball, an arrow is drawn a cell from it, on the cushion if need be. Only a ball or a countdown can hide it.
- A tail trails along a ball's present course. So just after a shove or an entry, it isn't where the ball has been.
- Only a ball can hide a countdown. It's drawn over the chalk, the tails and half of the beetle.
- A window that's too small for the table pauses the game.
- A new piece of chalk is at least 7 cells from the last, on a cell that isn't safe at that moment. It stays there even if a shove then makes the cell safe.
