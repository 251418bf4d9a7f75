# Reviews

## 2027-01-08, of edb8291

I tried the built site in Chromium, with real keys, clicks, tabs and history.

- **Links:** some 20 odd addresses, and the question by day and on each evening. I pasted the copied
  link back, on a secure page and an insecure one, and had the browser really refuse to copy.
- **Play:** a week by hints at 320 × 680, with its results and Sunday's review. In two weeks and a
  bit of random play, 562 aims and 154 launches matched a separate model of the warning and the
  boats, and 16 reloads by the week's own link changed no boat, party or score.
- **Saved work:** Back and Forward, two tabs, full storage, and an earlier release's practice.

The rules of play, the numbers and the copying all held. Both bugs need the browser's own Back
button. Each starts in a fresh browser, and uses one tab.

### Bug 1. Back, after a link, replaces the saved week with an older one

**Input.** Open the page and slice 24 = 5 + 19. Without pausing, go to `?week=1742`, and choose
"Abandon it". Play the ticket's case 2, up to Wednesday morning with 140 carried. Press Back, and
wait a second. Press Forward, and reload.

**Right answer.** Week 1742, on Wednesday, with 140 carried. README.md says that a week outlasts a
reload, that a reload never undoes a slice (rule 4), and that an abandoned week doesn't come back.

**What it did.** Back showed the abandoned week 2096 with its clock running, and within a second
that was saved over week 1742, with no question or notice. Forward showed Wednesday and 140, as if
all were well. The reload then gave week 2096, with 24 carried. Week 1742's play was lost.

It also undoes slices within a week. Slice 24 = 5 + 19, go to `?week=7`, cancel, and slice
18 = 7 + 11 and 20 = 3 + 17. Press Back, wait a second, and reload. There should be 62 carried. There
are 24, and the 18 and the 20 are waiting again. Slices are undone with no link too, after going to
another page, typing the game's address, playing on, and pressing Back twice.

### Bug 2. Back ends practice, and a week that has had hints sets the best score

**Input.** Open the page, slice 24 = 11 + 13, and pause. Go to `?week=2096`, choose "Sail Tuesday
again", accept, and press H for a hint. Press Back, choose "Back to the lake", and wait two seconds.
Go to `?week=2096` again, go back to the lake, and let the other five parties give up.

**Right answer.** The week is still practice, and there's no best score. README.md says that it's
"practice to its end, and never sets the best score". Rule 7 only excuses a copy in another tab.

**What it did.** After Back, "Practice" had gone and the slice that had been undone was there again.
The link carried on with that week, with no notice. The results said "That's your best yet.", and 24
was stored as the best, though 2096 was stored among the practiced weeks.

### For the owner to decide

I saw each of these. README.md or the ticket allows them, but they could hurt a player. The first
four follow from "the last tab to save is kept", which matters more now, since a link from a friend
usually opens in a new tab.

1. **The week that you abandoned can replace the one that you chose.** Leave week 2096 running,
   accept `?week=1742` in a second tab, slice twice and pause. Look at the first tab for a second or
   two, close it, and reload the second. It has week 2096, and 1742's play is lost.
2. **Cancel can set your week back.** With 24 carried, open `?week=7` in a second tab, and leave the
   question. Play on to 62 in the first, and close it. Cancel gives 24, where a reload would give 62,
   and going back to the lake saves that.
3. **A link's tab can replace a week without asking.** Open `?week=1742`, and leave it. Begin week
   2096 in another tab, and pause. One slice in the link's tab is saved over it.
4. **A link only asks about the saved week, which may not be this tab's.** After 3, go to `?week=7`
   in week 2096's tab, and cancel. You're now in week 1742. And if another tab has abandoned your
   week and not yet sliced, the link replaces the one on your screen with no question.
5. **With full storage, a link replaces the week unasked.** The earlier notice only warns of a reload.
6. **A finished week can be sailed again for a score by its link,** after its reviews have shown
   the ways through. So a friend's score may not be a first try.
7. **Any practice in an earlier release makes `?week=2096` practice for good.** The notice says
   "You've practiced this week", even if it was another week.
8. **A random week's link can be copied before its first slice, but a reload then draws another.**
   The sender is no longer in the week that they sent, until they open the link themselves.

## 2027-01-08, of 6a620a3

I found no new bug. The two above are still open, since no code has changed. I left links and Back
alone, and tried the release build in Chromium, mostly with its clock sped up.

- **Reviews and results:** 29 weeks of random, timed play by mouse, finger and keys, with 14
  reloads. A separate model agreed with 116 evenings' stars and reviews (100 losses and 85 wrong
  turns), and with those days' 1,066 trips in the logbook. Each plot and best score agreed with its
  logbook. A full logbook of 74 trips scrolls to every row, and sorts.
- **Marks on a coach that's "here":** 40 cuts under a finger at 320 × 680, on Saturday and Sunday.
  All matched the model, and no marked coach was hidden.
- **Doing it twice:** double clicks and taps on a review's Close, over "Open on Thursday", and on
  "Sail a new week". Escape again and again in the boatyard, and two fingers on two piers.
- **Odd browsers:** storage that's blocked or holds damaged settings, dark mode, forced colors, large
  text, Caps Lock, AZERTY and the number pad, 29 sizes of window, and whether Mute stops the notes.

### For the owner to decide

I saw each of these. An owner could have wanted them, but they could hurt a player.

1. **Untimed is shared between tabs, and can cost stars.** Turn it on, and slice 24 = 5 + 19. In a
   second tab, accept `?week=7` and turn it off. The first tab's week is now timed too, with no
   notice or pause, and left in view it lost two stars. README.md says that tabs play separately.
2. **Reloading the results loses the week's number,** with its link, plot and reviews. A new week
   opens, and only the best score is kept. So the week that you've just sailed can't be sent.
3. **An untimed week sets the same best score as a timed one,** and neither its results nor its link
   say that it was untimed. So two friends' scores for one week may not be comparable.
4. **A hint can name boats that never come back.** Sail week 2096's Tuesday again, timed. Take the
   first hint, wait 25 seconds, take the next two, and turn on Untimed. At the next coach, H aims
   24 = 7 + 17 and says "The 7 is back in 8 s." That stays so, since another split could sail and the
   clock is still. Nothing says to turn Untimed off.
5. **A short, wide window hides the coaches.** At 1280 × 590, as on a small laptop, they're all below
   the window's edge, with any marks on them. At 960 × 540, so is most of the fourth pier. The page
   scrolls, but a smaller phone shows everything.
6. **On a phone, the rules open at their end.** At 360 × 740, "Pause and rules" begins at "Review a
   day". The three rules that a newcomer needs are above it, out of view.
7. **A finger can slice during a pause.** Hold it on a cut that can sail, press P, and lift it. The
   party sails behind the pause screen.
