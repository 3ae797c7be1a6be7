# Who Is the Mayor Watching?

A turned head drags our sense of where its eyes are looking. This game measures how much that happens to you. A giant papier-mâché mayor nods down the street, with his head and his eyeballs turning separately. Each time he pauses, you pick the spectator he's looking at. A parade has 24 pauses, six heads and three ever tighter crowds, and takes about three minutes.

At the end you get your *pull*, such as **15%, give or take 15**. The 15% means that for every 10° that he turned his head, your pick slid 1.5° the same way. At 0% his nose had no effect, at 100% you picked whoever it pointed at, and below zero you leaned against it. The "give or take" is the *margin*, and says that your real pull is probably between 0% and 30%. That's too wide to call, so "Your record" adds up your last six parades for a better measure. Nothing is sent anywhere.

## Start it and play

You need Stet, and Node 22.15 or later. Run this, and open http://127.0.0.1:8080.

    stet run

Click or tap a spectator, or press their number. A replay then shows his sight lines from above, and has a slider that turns his head. Press Enter to march on.

Each parade is dealt from a random seed. To play the one with seed 5, paste this into the browser's console on that page:

    sessionStorage.setItem("parade", '{"seed":5,"picks":[]}'); location.reload()

Press "Start the parade", wait for "Who is he watching?", and press 1. He was watching spectator 2, so the page says:

    It was the pirate.
    Pushed against it
    His nose pointed 10° right. Your pick went away from it, 12° left of his gaze.

## What is proved, and what is only tested

The rules themselves are in the next section. These parts of them are proved, for every parade and every pick:

- A parade is dealt with the right gaps, turns, twins and heads, and just one spectator stands where he looks.
- Each pause takes one pick, and each pick gets the right flag.
- The percentage and the number found are right, for a parade and for the record. So is the verdict, given the margin, and it never blames the nose for a habit that has nothing to do with it.
- The slider's ends are between 25° and 45°, and the pose for any turn keeps his gaze. The code that takes its value doesn't pick, march on, deal or save.
- A saved place, and an undamaged list of results, read back as they were written. A counted result opens with its own parade and picks.
- The list of results is added to, trimmed and shortened by its rules, and the code that forgets is called only after a yes.

These are only tested:

- **What you see and press.** That's the geometry, the words, the controls, the layout, and that the page draws what the proved rules give it. A model checks for a whole pupil on all 216 faces, at all 168 possible pauses and every position of the slider. Marches are sampled, and screenshots check one parade. Tests play the band, but can't hear it.
- **The saving itself.** That's writing at the right time, sharing between tabs, and coping with full or damaged storage. Two tabs play at random against a plain model, as storage fills and empties.
- **The size of the margin,** so a wrong one could give a wrong headline. It matches a second calculation, and covers a simulated player's average pull about 95% of the time.

Nothing proves that the page never stops with an error. The proofs about the slider's code and about asking first rely on Stet's experimental model of a page. The build checks that the code has no way to send data out (package.stet), but that doesn't cover the style sheets. The page has only been tried in Chromium, and with its forced colors in place of a Windows theme.

    stet prove
    stet test --scripts                # needs Chromium, and takes about ten minutes
    (cd site && slow/slider_paint.sh)  # checks the pixels at the slider's ends

## Rules, choices and limits

**A sentence in bold is a rule that must always hold.** The rest are choices and limits that SPEC.md doesn't give.

Left and right are always yours, and angles are measured from the middle of his head, as seen from above. A *look* is whom he's watching in a given crowd. A pause's *twin* has the same look, with his head turned just as far the other way.

### The parade

- **Both eyes aim at exactly one spectator,** from the pause until you march on. In between they sweep along the crowd, both aimed at one point.
- **A whole pupil is always visible,** except for a moment as one head rolls off and the next rolls on.
- **Spectators stand at least 12° apart for the first eight pauses, 8° for the next eight, and 6° for the last.** Their faces are all in view, and don't overlap. Looking at the next one moves both pupils by at least 3.5% of the eyeball's width, which on a small phone is little more than a pixel.
- **Each pause comes as often as its twin, so a parade has 12 left turns and 12 right turns.** They're from 10° to 25°.
- **A head stays for four pauses, and no other in the parade has its kind of sockets, pupils or nose.** No two kinds share more than three quarters of their area. Noses are compared by their lit part, since a cork has much the outline of a tomato.
- **A pick is taken only while he's waiting for one. Each pause gets one, and none is skipped.**
- The gaps were chosen by eye, and haven't been tried on a group of people. They hide a small pull, so a very steady player with a true pull of 10% reads about 2%. The replays also teach you as you go, so this is a game and not a lab test.

### Flags and results

- **A right pick's flag is "Spot on". A miss is "Pulled with the nose" if it's on the same side of his gaze as the nose's line, however far it goes, and otherwise "Pushed against it".** So the spectator nearest that line is never "Pushed against it". The flag is shown beside the outcome, with what its color means.
- **The pull is the sum of each miss times its turn, over the sum of the turns' squares.** It goes to the nearest percent, with halves away from zero. A turn is measured from straight ahead, so when he looks further out than his nose points, a pick that's "Pulled with the nose" lowers the pull.
- The margin is a 95% interval, and a rough one, since you can only miss by whole spectators and not past the end of the crowd. It compares your picks at twins, so a miss that you make both times adds no doubt.
- **If you always give the same look the same answer, however wrong, you get 0%, give or take 0.** So does your record, even if your answers change between parades.
- **The headline goes by the rounded figures that you read, and is the first of these that fits:**
  - It's "Led by the nose" if the pull is above the margin and at least 30%.
  - It's "A gentle tug" if the pull is above the margin.
  - It's "Contrary by nature" if the pull is negative and beyond the margin.
  - It's "Too scattered to call" if the pull, without its sign, and the margin add up to more than 20.
  - It's "Nose-proof" if at least half of your picks were right, and otherwise "Not the nose’s fault".
- **A result's replay steps to the previous pause, the next or its twin, and doesn't wrap around.** It goes in the order of the pauses, however the table is sorted.

### The slider

- **It turns his head up to 45° each way, as far as a whole pupil shows.** So at about half of all pauses, the end that's away from his gaze stops short, somewhere from 25° to 44°, and 0° isn't in the middle.
- **Turning his head changes neither his gaze, nor any pick or result, nor anything that's saved.** The outcome, its flag and its sentence tell of the pause as it was asked.
- It starts at the pause's own turn, and moves in whole degrees by mouse, touch or keyboard. The street and the plan follow it. Its reading, such as "40° left", is shown beside it and given to a screen reader, and takes two lines on a phone.
- Reaching a short end, or pushing against one, shows and announces "Any further hides his pupils." If the slider starts there, its prompt stays until you press it or use its keys. Hovering or tabbing through isn't a push.
- "March on" sets off from wherever you left his head. A new head comes on as if you hadn't touched the slider.

### Your record

- **It lists your last six results, each once.** A parade joins at its 24th pick, so "Start over" at the last replay keeps it. One that's finished again while it's listed keeps its first result.
- **Its verdict is worked out as for one parade, over all the picks of the counted parades on the list.** Their order makes no difference, twins come from the same parade, and a record of one parade has that parade's own figures.
- **A result counts just when it has 24 picks that could have been played.** Any other, such as one from before there was a record, keeps its place and says "not counted".
- **Opening the record, a parade or its replays changes nothing that's saved.** An opened parade shows its name from the list, and stays open under that name if another tab forgets a parade. Its "Back" takes the place of "Your record".
- The "Your record" button is on the welcome screen and your result whenever a parade is remembered. The list has the latest first, and the chart plots the rounded figures with the oldest at the left. Both number the parades from the oldest, so the numbers shift when one goes.

### Saving

- **A reload keeps your place, and never makes up a pick.** It skips to the end of a march, puts the slider back, hushes the band, and leaves the record for your welcome screen or your own result. Before the first march, it may deal a new parade.
- Each tab has its own parade, and closing the tab ends it. If storage is damaged or full, the game still plays, but a reload may lose your place with no warning.
- **Tabs share the results, and a parade that you finish while there's room for it outlasts a reload.**
- A parade that didn't fit says "Not saved", in its result and its row. It's at the top of its own tab's record, where another tab's "Forget all" doesn't reach it. It's saved when that tab next finishes or forgets a parade, if there's room. If only some fit, the latest are saved.
- A reload loses an unsaved parade. Its result may still show, but isn't listed or marked.
- **"Forget" and "Forget all" ask first. A forgotten parade never comes back, and no tab loses its place.** If the browser won't even save a shorter list, "Forget" says so and leaves the parade listed. "Forget all" needs no room.
- The exception is a duplicated tab. Nothing is kept of a forgotten parade, so if a duplicate goes on to finish it, that's a new result. A duplicate that has it unsaved drops its copy on hearing that it was saved. One that was frozen until after you forgot it never hears that, and may save its own copy.
- **One damaged result never costs you another.** An entry with no readable seed or percentage is dropped by itself. Text with no readable result at all is set aside at the next save, if there's room. That copy is never read again, since it may hold forgotten parades, and "Forget all" removes it.

### The window

These hold at the usual text size. With larger text, you may have to scroll.

- **From 320 pixels wide, nothing scrolls sideways.** Nothing in the masthead overlaps, and "Band" stays beside "Start over", even if the title has to take two lines. The slider's reading takes no height from a round.
- **A result, its replays and the record open at their top,** in windows from 568 by 230 up. The number found and the headline are in view, and so are a replay's heading and sentence. Escape or "Close" closes a replay, and the record works by keyboard.
- **At 360 pixels wide a result is under 3,500 long, and no phone cuts off any of a pause's five facts.**
- **The plan's numbers take a pick just when their middles are at least 24 pixels apart.** On most phones the crowd of five does, and the seven and the nine don't.
- **Forced colors hide nothing in a chart, the plan, a key or a flag.** Those keep the page's own colors, with a darker red for the record's line. The charts' words, the pull's lines and the record's margin bars then have a contrast of at least 4.5 to 1.

## The code

The page is HTML and SVG, written in Stet. These paths are under site/src.

| Path | What it has |
|-|-|
| rules/ | Most of the claims are here. levels, heads, pauses and parade deal a parade, and session plays it. flag names one pick, pull measures them all, verdict judges that, and fairness proves it fair. bookmark is a saved place and scores are the saved results, which salvage reads and record adds up. |
| model/ | This builds the heads from solids, flattens them into polygons, and finds the slider's ends. |
| views/ | These draw the screens, each with its own style sheet. What they share is in site/style.css. words.stet has the headlines and their claims. |
| app.stet, game.stet, screens.stet, saved.stet, band.stet | These hold the page, the game's state, which screen shows, what's in storage, and the sound. |
| *.tests | Each file tests one subject on the page. The scripts in site/test and site/slow run paint, contrast and slider_paint, whose screenshots site/host/screenshots.mjs decodes. |
| saving/ | These test a tab's place, remembering, forgetting, unsaved parades, damage, and two tabs at once. |
| helpers/ | The page tests share these. player plays by what's drawn, readings reads a result or the record, and pixels reads a screenshot. Their sample parades are in rules/samples.tests. |

Some code looks like a copy because it checks the rest, and has to stay separate. That includes the spec functions, the numbers written out in claims, `plain_fit`, the `Model` in saving/tabs.tests, `shows_a_whole_pupil`, and the tests' own working of flags and angles.

The page uses Stet's look, icons, dialog, toasts, tooltips, shortcuts and data table. It leaves out the shortcuts' palette and help sheet, since the only shortcuts are the numbers that the spectators wear.
