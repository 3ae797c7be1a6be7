# Reviews

The four bugs below have since been fixed, and the owner has settled the questions. README.md says what holds today.

## 2027-01-08, of ebac350

I played the built page in Chromium by mouse, touch and keys, in windows from 320 by 256 to 1920 by 1200. I tried the ticket's cases, the slider's ends, double clicks, keys behind a dialog, reloads, starting over in a march, two tabs, the browser's Back, full and damaged storage, the wildest picks, and 1,500 random steps. At all 24 pauses of parade A, in seven windows, a round is no taller than before the ticket. In the model, I worked out the slider's ends for 1,000 parades, and found a whole pupil in each of 145,080 poses of marches from its shortest ends. Nothing broke SPEC.md's own rules.

Parades A and B are TICKET.md's. C has seed 7 and the picks 22444555 65737757 18413678. To play a given seed, set `parade` in sessionStorage to `{"seed":7,"picks":[]}`, and reload.

### Bugs

**1. After one save that didn't fit, a tab can go on losing parades when there's room again, and shows forgotten ones.**

- Input: With A and B remembered, fill the site's localStorage under another key, and finish C in tab 1. In tab 2, use "Forget all". Remove the filler, so that tab 1 can write again. Play two more whole parades in tab 1, look at its record, and reload.
- Right answer: A and B leave tab 1's record, and the two new parades outlast the reload. README.md says that the last six results are remembered and that tabs share the list. It excuses only a parade that's finished while storage is full, as C was. Without the filler, the parades that are finished after "Forget all" are all kept.
- What it did: Tab 1 listed five parades, with the forgotten A and B still among those counted. It saved neither new one and gave no warning, and after the reload there was no record at all. Both were also lost when tab 2 forgot just A, and when it only finished a parade of its own, which tab 1 didn't list until the reload.

**2. Where the slider starts at a short end, it won't go on and doesn't say why.**

- Input: Seed 506, and any pick at pause 1. The slider shows "25° right". Press the right arrow or End on it, or drag it to the right. About one parade in 40 has such a pause (23 of seeds 0 to 999).
- Right answer: The note "Any further hides his pupils.", shown and given to a screen reader. README.md says that an end which stops short "says why", and a slider that starts hard against its end is what the ticket set out to mend.
- What it did: Nothing moved, no note came, and the prompt still said "Turn his head." The note came only after turning him left and back again.

### For the owner to decide

- **Is part of a pupil enough on the slider?** The ticket asks for 45° each way. README.md's choice of a whole pupil stops one end short at 52% of pauses, and at 30° or less at 6%. Its note overstates the reason: on bug 2's face, 26° would leave 37 of the 40 points on one pupil's rim inside the lids, and 45° about half. A yes would also end bug 2.
- **Should a save that fails be mentioned?** With localStorage full, a new parade is listed like any other, and is gone after a reload. With sessionStorage full, I played from pause 4 to pause 8, and a reload went back to pause 4, with its answer already seen. Neither gave a warning.
- **Should one unreadable result hide the rest?** With a `null` among one result's picks, the two good results beside it vanished too, though README.md keeps a place for a result with bad picks. The next parade moved them to the key `scores.unread`, which "Forget all" leaves behind. I found no way for the page to write such a result itself.
- **Should "Start over" ask differently at the last replay?** It says "Your picks so far won’t be charted", and the parade is then in the record, counted. Keeping it is a listed choice, but someone who leaves to discard a bad parade is misled.
- **Is the last level fair on a small phone?** At 568 by 320 an eyeball is 36 pixels wide, so the 3.5% that's tested between neighbors promises only about 1¼ pixels. The gaps are the same in every window, and are still untried on people.

## 2027-01-08, a second review, of ec29ceb

The code hasn't changed, so the bugs and questions above still stand. I looked elsewhere, in the built page in Chromium:

- **The figures.** I finished 200 parades with random seeds, as simulated players with pulls from -300% to 300%. Each result and each record matched a calculation of my own, with all six headlines among them, and nothing ran off a chart. Each parade had 12 left turns, matching twins, and no part of a head twice.
- **The words,** against the plan that's drawn beside them.
- **The browser's settings.** I tried dark mode, high contrast, large text, blocked storage, the number pad, and number keys that need Shift.
- **Interruptions.** I changed the record while another tab was frozen, or held in the browser's Back cache. I froze the tab, turned the phone and switched reduced motion during marches, and played two parades in real time with the band on.
- **The controls.** I sorted the table by each column, and aimed double taps where "Forget it" comes up under "Forget", and the plan's numbers under "March on".

Nothing broke SPEC.md's own rules. Two tabs that take their last picks within about 5 ms of each other can lose one of the two results. None was lost at 20 ms or more, and one player can't be that quick, so I don't count it.

### Bugs

**3. Picking the spectator that his nose points at can be called "Pushed against it".**

- Input: Play A's first ten picks, and pick 3 at pause 11. He's watching spectator 2, at 16° left. His nose points 10° left, and spectator 3, at 8° left, is the nearest to its line.
- Right answer: Words and a flag that don't say that the pick went against the nose. It left his gaze for the spectator that the nose points at, which is the mistake that the game is there to teach. README.md calls picking "whoever it pointed at" a pull of 100%, the opposite of leaning against it.
- What it did: It showed "Pushed against it", and "His nose pointed 10° left, and your pick went against it, 8° right of his gaze." On the plan just below, the pick's line runs alongside the nose's. Picking 1 there, away from both his gaze and the nose's line, gets "Pulled with the nose".
- How often: Someone who always picks the spectator nearest the nose's line meets this in 194 of 200 parades, about twice in each. Seed 5 with the picks 44521215 25326177 92188373 gets "Led by the nose" at 99%, while its chart and table count pauses 11, 20 and 24 as "Pushed against it". The percentage is right.

**4. In a dark high-contrast theme, the chart's line all but disappears, and the flags do.**

- Input: Use forced colors with a dark scheme, as Windows' contrast themes do. I emulated `forced-colors: active` and `prefers-color-scheme: dark`. Play A, and look at a replay, the result and the record.
- Right answer: A chart that can be read, since it's what SPEC.md's game ends with. README.md also says that each pick's flag is shown beside its outcome.
- What it did: The pull's line, the record's margins and both charts' axis titles were dark purple on black, at a contrast of about 1.4 to 1. The result's margin could hardly be seen, and its key showed the pull's line as white. The flags were gone from the masthead and from beside the outcome, and so were the colored dots in the chart's key. The street and the figures could still be read. Ordinary dark mode is fine.

### For the owner to decide

- **Should a phone's layout hold with large text?** With the browser's text at 24 pixels in place of 16, at 360 by 640, a pick scrolls his eyes off the top, so the slider turns a face that's out of view until you scroll back. At 32 pixels, the result and the record also scroll sideways, and at 320 by 480 he pauses with both pupils out of view. README.md's promises about fitting don't mention the size of text.
