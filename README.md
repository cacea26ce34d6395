# Safe Inside the Ellipse

A terminal game. You're a beetle, `}{`, gathering chalk, `[]`, on an oval table where the balls never stop and more keep coming. You have three lives.

A ball in an ellipse keeps to a territory. It either circles an empty middle (`●`) or stays away from both ends (`◆`), unless it runs through the foci and spares nothing (`✱`). Floor that's outside every territory is a refuge, and is dotted.

    stet build
    tmp/main             # needs a UTF-8 terminal of at least 74 by 24
    tmp/main --seed 7    # the same seed brings the same games, if you play them the same way

| Key | What it does |
|-|-|
| Enter | Starts a game |
| Arrows, WASD or HJKL | Walk |
| Space | Shoves the nearest ball inside your ring, the way that its arrow points |
| p | Pauses |
| q | Quits |

- A shove sends a ball away from you, and briefly shades its new territory. A miss costs half a second.
- To clear the middle, shove balls sideways near the top or bottom. To clear the ends, shove them up or down near the middle. A mix of both kinds leaves at most a patch around each focus.
- Each new ball is counted down for three seconds. The refuge that it will take is marked `×`.
- Chalk is worth 1 point. If you've touched a refuge since the last piece, it's worth 1 more for each ball.

## What's proved
- No point of a cell that the game calls safe is in the territory of any ball, in play or announced. After the next tick no ball is on that cell, and a beetle that's there has lost no life.
- A ball is always on the table and in its territory, which only a shove changes. That's proved outright for straight rolling and for shoves. The angle of a bounce is worked out in floating point, so there the rule is checked at every bounce, and a failure would be a panic.
- Each ball rolls as it would alone, and goes straight on unless that would take it off the table.
- A ball enters exactly 75 ticks after it's announced, just as it was announced, and at no other time.
- A tick takes at most one life, and only if a ball is in the beetle's cell, just before or after it rolls.
- A shove that's ready turns one ball if any is in reach, leaves the others alone, and marks that ball's new territory for shading.

## What's only tested
- That a bounce is a mirror's, and passes its check.
- That every cell that the territories spare is called safe, and that a ball in your cell does take a life.
- Which ball a shove picks and which way it goes, walking, chalk and the score.
- The keys and the drawing, including that the dots and the shading land on the right cells.
- That herding pays: a bot that herds outscores one that only shelters, which outscores one that only runs.
