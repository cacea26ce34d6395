# Reviews

## 2027-01-09, at a40729d
**No bug found.**

### What I tried
- The built program under a shell, at sizes from 1 by 1 to 400 by 120, and with NO_COLOR: walking, dashing, capitals, pausing, bad seeds, no terminal and a hangup. The second ball entered on time under a stream of keys.
- Ctrl-Z twice, with `bg`, with a resize while stopped, and with Enter, `p` or `q` typed right behind it. The game always came back paused.
- 40 games of up to a minute through the screen, by a bot that walks, dashes, shoves and pauses: 52,539 ticks, 1,002 pieces of chalk and 53 dens. No ball came onto a dotted cell, no life was lost on one, no line was cut short, and no tick moved the beetle more than three cells.
- Every line that a shove can send a ball along, all 103,002, for 600 ticks each. No ball stuck to the cushion, and every bounce was within the bounds in NOTES.md.
- Two million new balls. None failed the check at run time.

### For the owner to decide
A place is (column, row), in cells from the middle of the table.

1. **Some strays never come to the rows that the advice names.** It says to shove strays in the top or bottom three rows, and NOTES.md names one exception, a ball on the long axis. There are others. A ball that's sent right from (0, -4.525) goes round a rectangle. It stayed a stray of the den at (0, 4) for ten minutes, and never got past row 5. Balls that are sent down from (12.15, 0) or (13.75, 0) keep out of those rows too. Of 920 evenly spaced shoves, 10 kept out for over a minute, counting the one along the axis. Another shove frees such a ball, but nothing tells a player who's waiting for it. Should the advice say so?
2. **Repeats of a key are lost when they arrive together,** as they may over a slow connection. `ddd` in one burst walks one cell, and `dsd` walks right and down, but not right again. Taps 120 ms apart all count. It's deliberate, so that the beetle stops soon after a held key is let go, but neither README.md nor NOTES.md gives the rule.
3. **A ball that hits you ends the dash,** which is the open question in NOTES.md. It works as described there, and leaves you dazed in that cell, short of the refuge that you were running for.
4. **"Next chalk" can offer less than the piece pays.** With two balls, no touch since the last piece, and the chalk on a cell that a shove has made safe, it offers 1 and the piece scores 3. The score is right, since that cell is a touch.
5. **Only the Ctrl-Z key pauses.** After `kill -TSTP` from elsewhere, the shell's prompt is drawn over the table, and the balls roll at once on `fg`.

## 2027-01-09, a second look, at 63a87d0
**One bug found,** which needs a terminal that has stalled. None in the rules of the game.

### Bug: while the terminal takes no output, Ctrl-Z and `p` don't stop the game
- **Input:** Run `tmp/main --seed 7` from bash, at 80 by 24, and press Enter. A second later, hold the terminal's output, as flow control does: call `tcflow(fd, TCOOFF)` on it from another process. A second after that, at tick 50, press Ctrl-Z. Ten seconds later, let the output go with `TCOON`, and type `fg`.
- **Right answer:** The game is paused at tick 50, with no ball in yet, as it is when the output isn't held. Rule 8 in NOTES.md says "No game time passes from Ctrl-Z until I resume the game by a key." A player whose screen has frozen needs that most.
- **What it did:** It came back paused at about tick 285, with two balls in. When the output was held for a minute, it came back as "Squashed!", with all three lives lost unseen after Ctrl-Z.
- `p` does the same, though it had reached the terminal just as early. So does a terminal that simply stops reading for 8 seconds before the key, with no flow control.
- I didn't see it on a line that's only slow, down to 960 bytes a second.

### What I tried
- The built program with TERM set to xterm, linux, vt100, screen, dumb or nothing, with LANG=C, and with a size of 0 by 0. Pasted text, function keys, Alt keys, bad UTF-8 and cut-off escapes didn't pause, quit or crash it. A paste that never ends swallows later keys.
- SIGTERM, SIGINT, SIGQUIT and SIGHUP all put the terminal back. Starting in the background, `kill` while suspended, ten seconds of SIGSTOP, and pipes in and out did no harm.
- Random play in tmux, in 256 colors, 16 and none. At 75 stops, the screen looked the same as after a full repaint.
- An hour of game time with the lives topped up, to 259 balls, with no panic. The status line is whole at 99 balls and a score of 9999. At 100 balls, 23 minutes in, and a score of five digits, it cuts two counts short.
- The gaps that README.md names. In 7.6 million bounces, of 20,000 balls that rolled for ten minutes each, none stuck or broke the bounds in NOTES.md. Over 5,000 balls, the margin on a territory cost 1.2% of the cells that would be safe without it. And 3,000 more games with no dash played just as they do in the program from before dashes.

### For the owner to decide
1. **Should a stalled terminal pause the game by itself,** as a window that's too small does? With no key pressed, the balls roll on behind the frozen screen, and a minute of that ended the game above.
2. **`q` is next to `w` and `a`, and quits at once,** even in the middle of a game. The score isn't shown afterward, and the best score isn't kept between runs, so one slip loses both.
