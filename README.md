# Who Is the Mayor Watching?

A giant papier-mâché mayor nods down the street, his head and his eyeballs turning separately. When he pauses, pick the spectator he's looking at. After 24 pauses, with six heads and three ever tighter crowds, a chart shows how far his nose dragged your picks.

Click or tap a spectator, or press their number, and press Enter to march on. After each pick, an overhead replay shows the sight lines, and a slider turns his head while his gaze stays put. The numbers on the overhead plan take a pick too, wherever they're at least 24 pixels apart. Each pick's flag is shown beside its outcome, with what its color means. On the result, a replay steps to the previous pause, the next or its twin, and doesn't wrap around. A reload keeps your place, and the browser remembers your last six results. Nothing is sent anywhere.

    stet run --watch     # serves the page on port 8080
    stet test            # needs Node 22.15 or later, and Chromium
    stet test --scripts  # also checks screenshots, some with forced colors
    stet prove
    (cd site && slow/slider_paint.sh)  # the pixels at the slider's ends

The page is HTML and SVG, written in Stet. Stet's pages are experimental, and this one has only been tried in Chromium. The promises below about fitting a window are for the usual text size, and with larger text you may have to scroll. The last level is hard on a small phone, where looking at the next spectator moves a pupil by little more than a pixel.

## Each pick's flag

A right pick is "Spot on". A miss is "Pulled with the nose" when it's on the same side of his gaze as the nose's line, however far it goes, and otherwise "Pushed against it". So picking the spectator nearest the nose's line is never "Pushed against it".

A flag doesn't always show which way its pick moved the percentage. The percentage goes by which way his head is turned from straight ahead, so when he looks further out than his nose points, a pick toward the nose lowers it.

## Turning his head

After a pick, the slider turns his head up to 45° to the left and to the right, in whole degrees, by mouse, touch or keyboard. It starts at the pause's own turn. The street and the plan follow it, and the turn is shown beside it, as in "40° left", which is also what a screen reader hears.

- However you turn his head, his gaze stays on the same spectator.
- Turning it changes no pick, no result and nothing that's saved. The outcome, its flag and its sentence tell of the pause as it was asked.
- A whole pupil always shows, and that outranks the 45°. Where turning further from his gaze would leave neither pupil whole, that end of the slider stops at the last degree that shows one. Reaching it or pushing against it shows "Any further hides his pupils.", and gives that to a screen reader. Until you touch the slider, its prompt stays.
- "March on" sets off from wherever you left his head. By himself he still turns no further than 25°.

## Your record

One parade is a rough measure, so "Your record" adds up the last six. Its button is on the welcome screen and the result whenever a parade is remembered. It has one verdict, a chart with the oldest parade at the left, and a list with the latest first.

- The verdict comes from just the counted parades on the list, each whole and once, in whatever order you played them. A record of one parade gives that parade's own figures and headline.
- The pull, the margin and the headline are worked out as for one parade, over all the picks. Halves round away from zero, and twins always come from the same parade. So if within each parade you give the same look the same answer, your record says 0%, give or take 0.
- A result from before there was a record, or one whose saved picks can't be read or don't make a whole parade, keeps its place among the six but isn't counted. An entry with no readable seed or percentage is dropped by itself.
- "Open" shows a parade's result again, with its name from the list above its score. It keeps that name while it's open. Looking changes nothing that's saved, and a reload returns to your welcome screen or your own result.
- A tab lists what's saved now, with its own unsaved parades as the latest, and six at most. A parade is unsaved if storage was full when it was finished, and then its result and its row say "Not saved". If there's room, it's saved when that tab next finishes or forgets a parade.
- "Forget" and "Forget all" ask first. A reload never brings a parade back, and no tab loses its place. "Forget all" also removes any copy of your results that was set aside.

## The rules that it keeps

The proofs cover how a parade is dealt, the order of play, each pick's flag, the sums behind a result, and the rules for what to save. Three things that many rules depend on are only tested:

- **What you see and press.** That's the geometry, the controls, and that the page draws what the proved rules give it.
- **The saving itself.** That's writing to the browser's storage at the right time, reading it back, sharing it between tabs, and keeping a parade that didn't fit.
- **The size of the margin,** which is the "give or take". The proofs about the verdict take the margin as given, so a wrong one could give a wrong headline. In tests, the margin matches a second calculation for one to six parades. It also covers a simulated player's average pull about 95% of the time, for 18 kinds of player over one parade, and for one kind over two and over six.

Below, a *look* is whom he's watching in a given crowd. A pause's *twin* has the same look, with his head turned just as far the other way.

| Rule | Proved | Only tested |
|-|-|-|
| Both eyes aim at exactly one spectator. | Each pause has one direction to look in, and only the watched spectator stands there. | Both sight lines meet that spectator's face, and both pupils lie on them, for every kind of eye and every possible pause. Page tests find 24 of 24 by laying a ruler on the drawn eyes. |
| At least one pupil is visible. | | In the model, a whole pupil is clear of the lids, the nose, the brows and the other eye, for all 216 faces at all 168 possible pauses and every position of the slider. Poses during a march are sampled, from the slider's ends too. For one parade, the page draws the model's shapes. In screenshots of one parade at three window sizes, a whole pupil is dark against its iris, before and after every pick, and at two sizes, at both ends of the slider. |
| The slider goes to 45°, as far as a whole pupil shows. | Each end is somewhere from 25° to 45°. | For every face and gaze, it reaches just those turns up to 45° that show a whole pupil. The mouse, touch and the keys, the turn that's shown beside it, and the note at a short end, also where the slider starts at one. "March on" sets off from where it was left. |
| However you turn his head, his gaze stays put. | The pose that's worked out for any turn has that turn, and looks toward the watched spectator. | The page draws that pose. At both ends of the slider, at every pause of one parade, both eyes and both sight lines are on that spectator. |
| Turning his head changes no pick, no result and nothing that's saved. | The code that takes the slider's value makes no pick, doesn't march on or deal a new parade, and uses no storage. | The slider calls just that code. The outcome, its flag, its sentence, the result and its replay stay as they were. |
| The slider's reading takes no room from a round. | | In three phone windows, the page is no taller than before and the plan is the same size. At ten widths from 320 to 1280, the reading is within the slider's height, and nothing scrolls sideways. |
| Targets are far enough apart for the level. | Everyone else stands at least 12° from the watched spectator for the first eight pauses, 8° for the next eight, and 6° for the last. | Looking at the next spectator moves both pupils by at least 3.5% of the eyeball's width. The spectators' faces are all on the stage, and don't overlap. |
| Left and right turns come equally often. | A finished session has 12 answers to left turns, and 12 to right turns. | The head is drawn turned that way. |
| Each head is new. | A head stays for four pauses, and no other head in the parade is dealt its kind of sockets, pupils or nose. | The kinds look different: at each of the eight turns, no two share more than three quarters of their area. For noses, that compares the lit part. |
| A pick counts once. | A pick is taken just when he's waiting for one and someone stands there. Each pause gets one answer, and none is skipped. | The controls. |
| A flag says where the pick went. | Every possible pick gets the flag that's described above. Picking the spectator nearest the nose's line, or either of two that are as near, is never "Pushed against it". | Showing it in the masthead, beside the outcome, and in the chart, the table and the replays, also of a remembered parade. The sentence that goes with it. |
| The chart measures the pull. | The percentage is the sum of each miss times its turn, over the sum of the turns' squares, to the nearest percent. You're judged to lean with the nose, or against it, just when the pull is beyond the margin on that side. A lean with the nose counts as strong from 30%, however few you found. | That a strong lean is called "Led by the nose", a weaker one "A gentle tug", and one against the nose "Contrary by nature". Showing the figures, the chart, the gallery and the table. |
| "Nose-proof" has to be earned. | You get it just when your pull is within the margin, the two add up to 20 or less, and you found at least 12 of the 24. If the pull is within the margin but the sum is over 20, it's "Too scattered to call". If you only found too few, it's "Not the nose’s fault". This goes by the rounded figures that you read, and ignores the pull's sign. | Showing the headline, and the sentence that goes with it. |
| It doesn't blame the nose unfairly. | Each look comes as often with the head turned left as right. If you always give the same look the same answer, however wrong, you get 0%, give or take 0, and your headline is "Nose-proof", or "Not the nose’s fault" if you found fewer than 12. | The page shows that percentage and headline. |
| A reload keeps your place. | A saved place opens with the same parade, picks and pause, at the same step, except that a march opens at its end. Opening one never makes up a pick. | The page saves your place at each step, and opens it as it loads. Each tab has its own. If storage is damaged or full, the game still plays, but a reload may lose your place, with no warning. |
| Your last six results are remembered. | Adding a new parade's result to a list puts it first, and keeps just the five before it, in order. A parade that's already listed keeps its first result, and isn't listed again. | A parade is added at its last pick, and tabs share the list. |
| A parade that you finish while there's room outlasts a reload, and a forgotten one never comes back. | | Two tabs finish, forget and reload at random while storage fills and empties, and after each step both list what a plain model does, with "Not saved" on just the unsaved rows. A parade is saved when there's room for it alone. For a parade that's finished in two tabs, see the choices below. |
| The record's verdict comes from just the counted parades on its list. | The list has at most six parades, each once, whatever was saved. If none was saved twice, they're the first six that it's given, in order. One counts just when it has 24 picks that could have been played, as every parade that you finish has. The number found and the pull are summed over all the picks of those that count, and the pull goes to the nearest percent, with halves away from zero. Neither their order nor an uncounted result changes any figure. The verdict follows the rules above, with half of all the picks in place of 12. | Showing the verdict, the chart and the list. |
| One damaged result never costs you another. | An undamaged list reads back as it was written. | The others are all read, in order, with any JSON in place of one result's picks, seed or percentage, or any text in place of a part of it. A list that's cut short keeps its whole results. The page lists them, saves them with the next parade, and can forget each one. |
| A record of one parade is that parade. | If just one parade counts, the record has all of that parade's own figures, from which the headline comes. | The page shows the same figures, headline and sentence. |
| The record doesn't blame the nose unfairly. | If within each parade you give the same look the same answer, the record is 0%, give or take 0, even if your answers change between parades. | The page shows that. |
| Forgetting asks first, and lasts. | Taking a parade off a list keeps all the others, in order. The page calls its code for "Forget" and "Forget all" only after a yes. | That it removes the parade you were asked about, and saves that, also when storage is full. A reload doesn't bring a parade back, and other tabs keep their places. |
| Looking changes nothing. | A counted result opens with its own parade and picks. | Opening the record, a parade and its replays leaves all that's saved as it was. It shows its name from the list, and keeps it when another tab forgets a parade. |
| High contrast hides nothing in a chart, a key or a flag. | | In screenshots with forced colors, dark and light, the flags show, and each key has a mark for every entry, in a color that's drawn. The charts' words, the pull's lines and the record's margin bars have a contrast of at least 4.5 to 1, and the result's margin shows. That's with Chromium's own forced colors, and not a Windows theme. |
| The record fits, and works by keyboard. | | It opens at its top in eight windows, and at every eighth width from 320 to 1280, with a mouse or a touch screen, it doesn't scroll sideways. |
| A result's replay leads on. | "Its twin" finds a pause of the same parade with the same look and the opposite turn. | The buttons, which don't wrap around. |
| The result is short on a phone. | | At 360 wide it's under 3,500 pixels long, and from 320 up every pause's five facts are there, with none cut off. |
| The plan's numbers take no taps when they're under 24 pixels apart. | | At each level, in windows just on each side of that, for the plan's width and for its height. |
| The result and its replays open at their top. | | In eight windows, from 568 by 230 up, the result's score and headline are in view, and so are a replay's heading and sentence. Escape and "Close" close a replay. |
| "Band" stays beside "Start over". | | At pause 18, at every eighth width from 320 to 1280, with a mouse or a touch screen, nothing in the masthead overlaps and the page doesn't scroll sideways. Where room is short, the title takes two lines. |

The proofs about the slider's code, and about asking before forgetting, rely on Stet's experimental model of a page. The page checks as it runs that it's measuring a whole parade and that the margin isn't negative, and both are proved of every finished parade and of the record. Nothing proves that the page never stops with some other error. The build checks that its code makes no request and has no link or picture address to send data in (package.stet), though that doesn't cover the style sheets.

## Choices that the brief left open

- The eyes are on one spectator from the pause until you march on. In between they sweep along the crowd, both aimed at one point. As one head rolls off and the next rolls on, there's a moment with no eyes on the stage, and that's fine.
- A reload during a march goes straight to the pause that he was marching to. It also puts the replay's slider back, and hushes the band. Before the first march, it may deal a new parade.
- "Visible" means a whole pupil. So at about half of all pauses, the slider's end that's away from his gaze stops short, somewhere from 25° to 44°, and 0° isn't in its middle. The end toward his gaze always reaches 45°, and both do when he's watching the middle spectator.
- Where the slider starts at a short end, pressing it counts as a push, even before it's dragged. Hovering over it or tabbing through it doesn't.
- When the heads change, the old one rolls off as you left it, and the new one comes on as if you hadn't touched the slider.
- On a phone the slider's reading takes two lines, to leave the slider more room.
- With forced colors, the charts, the plan, their keys and the flags keep the page's own colors and backgrounds. The record's red line is darker then.
- Left and right are always yours, and not the mayor's. Angles are measured from the middle of his head, as seen from above.
- The pull is the slope of your misses against his turns. At 0% the nose had no effect, at 100% you picked whoever it pointed at, and below zero you leaned against it. "Give or take" is a 95% interval, and a rough one, since you can only miss by whole spectators and not past the end of the crowd. It compares your two picks for each look, so a miss that you make both times adds no doubt.
- The gaps of 12°, 8° and 6° were chosen by eye, and haven't been tried on a group of people. They hide a small pull: a very steady player with a true pull of 10% seldom misses by a whole spectator, and reads about 2%. The replays also teach you as you go, so this is a game and not a lab test.
- Each tab has its own parade, and closing the tab ends it, since a parade takes only a few minutes.
- A parade counts from its 24th pick, so "Start over" at the last replay keeps the result.
- The record numbers its parades from the oldest that's listed, so that the chart and the list can be matched. The numbers shift when one goes. The chart plots the rounded figures.
- An opened parade has no "Your record" button, since its "Back" goes there. It stays open if another tab forgets it.
- "Previous" and "Next" go in the order of the pauses, however the table is sorted.
- The 24 pixels are between the middles of the plan's nearest two numbers, at any level. So on most phones the five take taps, and the seven and the nine don't.
- An unsaved parade is in its own tab's record until a reload. After that its result still shows, but isn't listed or marked. Another tab's "Forget all" doesn't reach it.
- If there's room for only some of a tab's unsaved parades, the latest are saved. The rest stay at the top of its list.
- If the browser won't even save a shorter list, "Forget" says so and leaves the parade listed. "Forget all" needs no room.
- Saved text in which no result can be read is set aside at the next save, if there's room. A copy that was set aside is never read again, since it may hold forgotten parades.
- Nothing is kept of a forgotten parade, so if a duplicate of its tab goes on to finish it, that's a new result. If the duplicate already has it as an unsaved parade, it drops its copy on hearing that the parade was saved. One that never hears that, as when it was frozen until after you forgot it, keeps its own result.
- The cork and the tomato count as different noses. At a 25° turn they share 77% of their outline, and the cork's flat end and nostrils tell them apart.

## The code

| In site/src | What it has |
|-|-|
| rules/ | Levels, heads, pauses, the session, the pull, the record and what's saved. Most of the claims are here. The headline's are in views/words.stet, those about forgetting in app.stet, and the slider's in game.stet and model/ |
| model/ | Solids, eyes and poses in three dimensions, flattened into polygons, and how far the slider reaches |
| views/ | The street, the replay, the results and the record, each with its style sheet |
| game.stet, screens.stet, saved.stet, band.stet | The state, which screen shows, what's remembered, and the sound |
| player.tests | A player for the page tests, who knows only what's drawn |
| paint.tests, contrast.tests, slider_paint.tests | The screenshot tests. The scripts in site/test and site/slow run them, and site/host/screenshots.mjs decodes their pictures |

It uses Stet's look, icons, dialog, toasts, tooltips, shortcuts and data table. It leaves out the shortcuts' palette and help sheet, since the only shortcuts are the numbers that the spectators wear. Tests check that the band plays without an error, but not how it sounds.
