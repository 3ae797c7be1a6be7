# Who Is the Mayor Watching?

A giant papier-mâché mayor nods down the street, his head and his eyeballs turning separately. When he pauses, pick the spectator he's looking at. After 24 pauses, with six heads and three ever tighter crowds, a chart shows how far his nose dragged your picks.

Click or tap a spectator, or press their number, and press Enter to march on. After each pick, an overhead replay shows the sight lines, and a slider turns his head while his gaze stays put. A reload keeps your place, and the browser remembers your last six results. Nothing is sent anywhere.

    stet run --watch    # serves the page on port 8080
    stet test           # needs Node 22.15 or later, and Chromium
    stet prove

The page is HTML and SVG, written in Stet. Stet's pages are experimental, and this one has only been tried in Chromium.

## The rules that it keeps

The proofs are about whole degrees and the order of play. The geometry and all that's drawn are only tested.

| Rule | Proved | Only tested |
|-|-|-|
| Both eyes aim at exactly one spectator. | Each pause has one bearing to look at, and only the watched spectator stands there. | Both sight lines meet that spectator's face, and both pupils lie on them, for every kind of eye and every possible pause. A page test scores 24 of 24 by laying a ruler on the drawn pupils. |
| At least one pupil is visible. | | A whole pupil is clear of the lids, the nose, the brows and the other eye, for all 216 faces at all 168 possible pauses. Poses during a march are sampled. |
| Targets are far enough apart for the level. | Any two spectators are at least the level's gap apart, which is 12°, then 8°, then 6°. | Looking at the next spectator moves both pupils by at least 3.5% of the eyeball's width. |
| Left and right turns come equally often. | A finished session has 12 answers to left turns, and 12 to right turns. | The head is drawn turned that way. |
| Each head is new. | No two heads in a parade have the same kind of sockets, pupils or nose. | The head changes every four pauses. |
| A pick counts once. | A pick is taken just when he's waiting for one and someone stands there. Each pause gets one answer, and none is skipped. | The controls, and resuming after a reload. |
| The chart doesn't blame the nose unfairly. | Each look comes as often with the head turned left as right. If you always give the same look the same answer, however wrong, your misses weighted by the turn add up to zero. | Turning that sum into a percentage and a margin, and drawing the chart, the gallery and the table. |

## Choices that the brief left open

- The eyes are on one spectator from the pause until you march on. In between they sweep along the crowd, both aimed at one point.
- Left and right are always yours, and not the mayor's. Angles are measured from the middle of his head, as seen from above.
- The pull is the slope of your misses against his turns. At 0% the nose had no effect, at 100% you picked whoever it pointed at, and below zero you leaned against it. "Give or take" is a 95% interval, and a rough one, since you can only miss by whole spectators and not past the end of the crowd.
- The gaps between spectators were chosen by eye, and haven't been tried on a group of people. The replays also teach you as you go, so this is a game and not a lab test.

## The code

| In site/src | What it has |
|-|-|
| rules/ | Levels, heads, pauses, the session and the pull, with all of the claims |
| model/ | Solids, eyes and poses in three dimensions, flattened into polygons |
| views/ | The street, the replay and the results, each with its style sheet |
| game.stet, saved.stet, band.stet | The state, what's remembered, and the sound |
| player.tests | A player for the page tests, who knows only what's drawn |

It uses Stet's look, icons, dialog, tooltips, shortcuts and data table. It leaves out the shortcuts' palette and help sheet, since the only shortcuts are the numbers that the spectators wear. Tests check that the band plays without an error, but not how it sounds.
