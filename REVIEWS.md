# Reviews

## 2027-01-08, of ebac350

I played the built page in Chromium by mouse, touch and keys, in windows from 320 by 256 to 1920 by 1200. I tried the ticket's cases, the slider's ends, double clicks, keys behind a dialog, reloads, starting over in a march, two tabs, the browser's Back, full and damaged storage, the wildest picks, and 1,500 random steps. At all 24 pauses of parade A, in seven windows, a round is no taller than before the ticket. In the model, I worked out the slider's ends for 1,000 parades, and found a whole pupil in each of 145,080 poses of marches from its shortest ends. Nothing broke SPEC.md's own rules.

Parades A and B are TICKET.md's. C has seed 7 and the picks 22444555 65737757 18413678. To play a given seed, set `parade` in sessionStorage to `{"seed":7,"picks":[]}`, and reload.

### Bugs

**1. After one save that didn't fit, a tab can go on losing parades when there's room again, and shows forgotten ones.**

- Input: With A and B remembered, fill the site's localStorage under another key, and finish C in tab 1. In tab 2, use "Forget all". Remove the filler, so that tab 1 can write again. Play two more whole parades in tab 1, look at its record, and reload.
- Right answer: A and B leave tab 1's record, and the two new parades outlast the reload. README.md says that the last six results are remembered and that tabs share the list. It excuses only a parade that's finished while storage is full, as C was. Without the filler, the parades that are finished after "Forget all" are all kept.
- What it did: Tab 1 listed five parades, with the forgotten A and B still among those counted. It saved neither new one and gave no warning, and after the reload there was no record at all. Both were also lost when tab 2 forgot just A, and when it only finished a parade of its own, which tab 1 didn't list until the reload.

**2. Where the slider starts at a short end, it won't go on and doesn't say why.**

- Input: Seed 506, and any pick at pause 1. The slider shows "25° right". Press the right arrow or End on it, or drag it to the right. About one parade in 40 has such a pause (23 of seeds 0 to 999).
- Right answer: The note "Any further hides his pupils.", shown and given to a screen reader. README.md says that an end which stops short "says why", and a slider that starts hard against its end is what the ticket set out to mend.
- What it did: Nothing moved, no note came, and the prompt still said "Turn his head." The note came only after turning him left and back again.

### For the owner to decide

- **Is part of a pupil enough on the slider?** The ticket asks for 45° each way. README.md's choice of a whole pupil stops one end short at 52% of pauses, and at 30° or less at 6%. Its note overstates the reason: on bug 2's face, 26° would leave 37 of the 40 points on one pupil's rim inside the lids, and 45° about half. A yes would also end bug 2.
- **Should a save that fails be mentioned?** With localStorage full, a new parade is listed like any other, and is gone after a reload. With sessionStorage full, I played from pause 4 to pause 8, and a reload went back to pause 4, with its answer already seen. Neither gave a warning.
- **Should one unreadable result hide the rest?** With a `null` among one result's picks, the two good results beside it vanished too, though README.md keeps a place for a result with bad picks. The next parade moved them to the key `scores.unread`, which "Forget all" leaves behind. I found no way for the page to write such a result itself.
- **Should "Start over" ask differently at the last replay?** It says "Your picks so far won’t be charted", and the parade is then in the record, counted. Keeping it is a listed choice, but someone who leaves to discard a bad parade is misled.
- **Is the last level fair on a small phone?** At 568 by 320 an eyeball is 36 pixels wide, so the 3.5% that's tested between neighbors promises only about 1¼ pixels. The gaps are the same in every window, and are still untried on people.
