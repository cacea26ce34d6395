# Reviews

## 2027-01-09, at a40729d
**No bug found.**

### What I tried
- The built program under a shell, at sizes from 1 by 1 to 400 by 120, and with NO_COLOR: walking, dashing, capitals, pausing, bad seeds, no terminal and a hangup. The second ball entered on time under a stream of keys.
- Ctrl-Z twice, with `bg`, with a resize while stopped, and with Enter, `p` or `q` typed right behind it. The game always came back paused.
- 40 games of up to a minute through the screen, by a bot that walks, dashes, shoves and pauses: 52,539 ticks, 1,002 pieces of chalk and 53 dens. No ball came onto a dotted cell, no life was lost on one, no line was cut short, and no tick moved the beetle more than three cells.
- Every line that a shove can send a ball along, all 103,002, for 600 ticks each. No ball stuck to the cushion, and every bounce was within the bounds in NOTES.md.
- Two million new balls. None failed the check at run time.

### For the owner to decide
A place is (column, row), in cells from the middle of the table.

1. **Some strays never come to the rows that the advice names.** It says to shove strays in the top or bottom three rows, and NOTES.md names one exception, a ball on the long axis. There are others. A ball that's sent right from (0, -4.525) goes round a rectangle. It stayed a stray of the den at (0, 4) for ten minutes, and never got past row 5. Balls that are sent down from (12.15, 0) or (13.75, 0) keep out of those rows too. Of 920 evenly spaced shoves, 10 kept out for over a minute, counting the one along the axis. Another shove frees such a ball, but nothing tells a player who's waiting for it. Should the advice say so?
2. **Repeats of a key are lost when they arrive together,** as they may over a slow connection. `ddd` in one burst walks one cell, and `dsd` walks right and down, but not right again. Taps 120 ms apart all count. It's deliberate, so that the beetle stops soon after a held key is let go, but neither README.md nor NOTES.md gives the rule.
3. **A ball that hits you ends the dash,** which is the open question in NOTES.md. It works as described there, and leaves you dazed in that cell, short of the refuge that you were running for.
4. **"Next chalk" can offer less than the piece pays.** With two balls, no touch since the last piece, and the chalk on a cell that a shove has made safe, it offers 1 and the piece scores 3. The score is right, since that cell is a touch.
5. **Only the Ctrl-Z key pauses.** After `kill -TSTP` from elsewhere, the shell's prompt is drawn over the table, and the balls roll at once on `fg`.
