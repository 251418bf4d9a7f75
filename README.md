# Two Boats per Party

This is a game for people who like numbers, and it's played in a browser. Every boat at the lake has
a prime number of seats, and every tour party is even. You slice each party so that it exactly fills
two boats. Those are then away for 30 seconds, so a careless split strands the next group.

## Running it

The page is written in Stet, whose pages are experimental, and it has only been tried in Chromium.
It needs Node 22.15 or later, and the tests need Chromium too.

    stet run --watch                  # serves the page at http://127.0.0.1:8080
    stet prove --thorough             # proves the claims
    stet test --thorough --scripts    # runs the tests
    stet release --scripts            # writes the site to site/dist

Without `--scripts`, the tests of colors and of Back can't run, and `stet test` ends as inconclusive.

## Your first slice

Open the page in a browser that hasn't played before. Parties of 24, 18 and 20 are waiting.

1. Press 1 to pick the first pier. The 18 turns red, and the page says "24 = 13 + 11 would leave the
   18 without a pair."
2. Press ← four times. It now says "24 = 5 + 19 fills two boats, and strands nobody who's waiting."
3. Press Enter. The 5 and the 19 sail, the score says "24 carried", and the clock starts.

The keys 1 to 4 pick a pier, and ← and → move the cut. You can also point along a party and click,
or slide a finger and lift it. P pauses and shows the rules, and M mutes, even in the boatyard, in a
review or while paused.

## What's proved

These eight rules must always hold. Rules 1, 2, 3 and 5 are proved, with all that's said of them.
Of the others, just what follows the bold words is proved, and the rest is only tested. The proofs
are about the files that they name, and not about what the page draws. They don't say that a call
ends, or that it never panics. Where the compiler can't show that an index is in range or a sum
fits, that's checked as the page runs.

1. **A party leaves only in two available boats whose prime capacities add up to it exactly.** Every
   boat is prime, and just those two go, for a whole trip. That trip is the one that's logged, and
   the other parties wait as before. A cut is refused only if no two boats that are in fit it, or
   the last star has gone, and then nothing changes (`primes`, `harbor`, `week`, `journal`).
2. **Every generated party can be served by some pair in the owned fleet.** That pair may be out
   when it's needed. But every day has a *way through*, which gives each party a split by which it
   could sail the moment that it's due (`timetable`, `harbor`, `passage`).
3. **The warning marks precisely those waiting parties that a proposed split would leave without a
   pair.** A party is *stranded* just when the split would take its last pair, and *stuck* just when
   it has none already. A cut that can't sail marks nobody. Once a split has sailed, the parties
   that it marked are just the waiting ones with no pair (`warning`, `week`).
4. **While storage works, no reload, link, tab, Back or Forward undoes a slice or a loss, changes
   who's coming or costs you your week, unless you agree.** What's saved is a journal, which reads
   back as exactly the week that's being played. Even one that has been tampered with can't give a
   week that breaks the rules (`journal`). It's only saved or erased by a handler or task that has
   looked for newer play and found none. The function that abandons a week for another only runs
   after a yes to some question, or after a week has been drawn at random (`app`).
5. **A split is the *wrong turn* just when some way through keeps all of that day's earlier splits,
   and none keeps it as well.** Only the order of your splits matters, and not when you made them.
   The way that's given works, and keeps every split before the wrong turn (`way`).
6. **An untimed day that's played by hints alone, from its morning, keeps nobody waiting.** A way
   that keeps today's splits is found if there is one, and its splits can sail in turn, each when
   its party is due. Only a practice week gets a hint (`way`, `passage`, `hint`).
7. **Sailing a day again gives back exactly that morning, and makes the week practice. Once storage
   has worked since, that week never sets the best score in this browser, however it comes round.**
   The week goes back to the moment that the day opened. It stays practice to its end, and so has no
   score. Nor has any week that's checked against the list of practiced weeks and found there, and a
   link starts a week as practice just when it's on that list (`journal`, `link`).
8. **The same link and the same twins bring the same parties, in any browser.** Each number from 0
   to 999999999 names its own week, and any other number, or anything but digits, names none. Two
   weeks with the same number and twins open each day with the same boats and parties, however they
   were played (`link`, `journal`).

These rules of play are proved too.

- Just the parties whose patience is over give up. Parties that are due take the free piers in
  order, with all their patience, and none comes early or goes missing (`harbor`).
- There are from 0 to 5 stars. Each party that gives up is logged and costs one, and the slice that
  ends a day without a loss wins one back. Other slices and new days leave them alone (`week`).
- Each day's trips, losses and parties still to serve add up to the number that it brings. A trip is
  blamed for just the parties that it stranded (`week`).
- A new day opens just when it's evening and you've chosen a size in the fleet. The fleet gains a
  twin of that boat and the next prime, every boat is in, and a party is waiting (`week`).
- The splits that are counted for a party are those that it could sail by now, each once (`fleet`).
- The clock never hurries while a party on a pier could sail, and with Untimed it stands still then.
  A party on a coach doesn't count. Pauses aside, it doesn't otherwise stop between a day's first
  slice and its last party (`pace`).

## What's only tested

It's only tested that the page gives the rules the right facts, and shows and saves their answers.
The same goes for the rules in the next section. You can rely on the tests for these things.

- Whole weeks can be played on the page, by keys or from what it shows, and hints alone get through
  every day of generated weeks.
- The marks, the advice and the reviews agree with plain models, and the marks have their colors on
  the screen.
- The week is saved at the right moments, and the right one comes back. That's tried with links,
  with two tabs that move at random, with real Back and Forward, and with full or damaged storage.
- Practiced weeks are listed, and checked at each save, even if storage was full for a while.
- Links are written and read rightly. A browser's refusal to copy one is faked.
- In some 70 sizes of window, up to 1920 × 1080, all that a player needs is in view on every day,
  and no figure covers another. On a phone, no figure is under 11 pixels high, aiming moves no pier,
  and each cut that can sail has at least 8 pixels to itself.

No real phone has been tried, and no test listens to the sound or times a review or a hint. By hand,
a hint late on a Sunday took no longer than any other key.

## The other rules

### Playing

- A week has six days, each with a faster queue, and the coaches show who's next.
- The clock starts with each day's first slice, and skips ahead while nobody can sail.
- A party is waiting from the moment that it's due, so one whose coach is "here" is marked there,
  with a sign. Its patience only starts on a pier.
- A stranded party turns red, and a stuck one lilac. The advice, the plot and the logbook only blame
  a cut for the stranded ones.
- A pier ignores clicks and taps for half a second after its party goes or a dialog closes, so the
  rest of a double click can't slice a party that you haven't seen.
- A finger that's held on a cut through pressing P still slices as it lifts.
- The final plot shows your splits among all those that your fleet allows. Point at one to trace its
  boats, or Tab into the plot and use ← and →.
- Timed and untimed weeks share one best score.

### Reviews and practice

- The boatyard reviews the day just played, and the results review any day that was begun. Each
  party's row gives its size, when it was due, what became of it, and its split in a way through.
- One that gave up "had a pair" if one was in during the last millisecond of its patience. Otherwise
  its row names the latest trip before then that took the last pair for its size.
- Each review offers to sail its day again, which drops that day and the later ones. So does the
  pause screen, after today's first slice. Both ask first.
- Hint, or H, aims the earliest party on a pier by a way through that keeps all of today's splits.
  If there's none, it drops your aim and names the wrong turn, until you aim again, come back from a
  pause, or that party goes. Untimed holds the clock even when a hint's boats are still away.
- To keep rule 7, the browser lists each week that you practice.
  - A link to a listed week opens as practice, with a notice, and a copy that's under way in another
    tab becomes practice at its next save. Your friend can still score with that week, and you can
    with one that ended without practice.
  - Practice from before there were links counts for week 2096.
  - If storage is full, the listing is tried again at each slice and loss, each second and as you
    leave the page, even from another week. A reload never finds the week from before its practice.

### Links

- Every week has a number, which the pause screen and the results show beside "Copy link". If the
  browser won't copy, they show the link instead.
- A link is the page's address and `?week=2096`, with nothing else. It starts that week on Tuesday
  morning, by the usual rules. Its number may begin with zeros.
- If it names no week, a notice says "There's no such week.", and the page opens as with no link.
- If that same week is under way, it carries on. If another is, the page asks before abandoning it,
  and the clock waits. Cancel or Escape brings that week back as a reload would.
- The link stays in the address until the first slice, so a reload before then opens it again. It
  also goes once it's refused or cancelled, or you start a new week.

### Saving

- The browser keeps your best score, your settings and the week that's under way. A week is kept
  from its first slice, or from the moment that you sail a day again, even if it had ended.
- The week is saved at each slice, loss and arrival, and each second, so a reload sets the clock
  back by less than one. It comes back paused if the day's clock had started, and an evening comes
  back as that evening.
- A new week opens if none was kept, or if the kept one has ended, was abandoned, can't be read or
  breaks the rules. With no link, it's week 2096 until you have a best score or have practiced, and
  then it's drawn at random. So reloading the results, or a random week before its first slice,
  opens another.
- If storage is full, a notice says so once, and play goes on. A reload then finds the last save
  that worked. A link can't ask about a week, or know of practice, that could never be saved.

### Tabs

- A browser has one week under way, however many tabs it has. They share the Untimed switch too, so
  turning it off in one can start the clock in another.
- Once another tab has saved, ended or abandoned a week, a tab catches up before it takes a slice,
  moves its clock or saves. It drops what it was about to do, shows what a reload would, and says
  "Play has moved on in another tab or page."
- It also catches up as soon as you return to it, even by Back or Forward. But one whose link is
  still in the address waits for your answer or your first slice, and results stay until you leave
  them or say yes to sailing a day again.
- A yes is to the week that was showing. If that week has had a slice, a new day or a second try
  elsewhere, or has gone, the tab catches up instead, and a link asks again. The yes still counts if
  only the week's clock has run.
- If nothing has changed elsewhere, a tab carries on, even with full storage. Leaving a week that
  was never saved changes nothing for the others.
- While the clock runs in a window that's in view, a second window keeps catching up, and comes back
  paused. Pause the first to play in the second.
- A browser has no lock on its storage, so two windows that save within a few milliseconds of each
  other can miss one another, in spite of rule 4.

### Windows

- The lake shows whole, with at least two coaches, from 320 × 680 upright or 667 × 375 on its side.
  So do the boatyard's buttons. The rules, a review and the logbook scroll down, but not sideways.
- A phone shows two coaches where a wide window shows three, and just the newest notice.
- A window that's under 650 pixels high, or 680 if it's under 1000 wide, has its piers in two rows
  and also shows just the newest notice. Under 500 high it's like a phone on its side, with no title.
- The pause screen opens at the first rule, with the week's number and the buttons in view. The
  rules scroll behind those, and notices go below the first one.
- A review hides the notices, and breaks no sum across lines.

## The code

It's in site/src, with each file's tests and styles beside it. site/layouts.css names the sizes of
window that the styles ask about. In proofs/, `stet prove` keeps the proofs that took it a long
search. The tests of Back are in test/back.mjs, and test/drivers has the programs that drive
Chromium for those, and read a screenshot for `colors.tests`.

| Part | Files |
|-|-|
| The rules | `primes`, `fleet`, `harbor`, `warning`, `timetable`, `week`, `journal`, `link` |
| The rules of reviews and hints | `way`, `review`, `hint`, and the proofs in `passage` |
| Plain functions for the views | `cut`, `advice`, `pace`, `route`, `tally` |
| The state of play | `game`, `aiming`, `turnover`, `clock`, `keys`, `sound` |
| Opening, and catching up | `opening`, `greeting`, `other_tabs` |
| What the browser keeps | `saved` for the week, `scoring` for the best and practice, `settings` |
| Views of play | `app`, `banner`, `lake`, `scenery`, `piers`, `crowd`, `tourists`, `road`, `practice` |
| Other screens | `boatyard`, `pause`, `question`, `results`, `plot`, `logbook`, `debrief`, `share` |
| What the tests share | `player`, `sample_weeks`, `measures` |

A kept week is played again from its seed. So a change to the timetable, the generator or the rules
changes or discards the weeks that players have kept, and can change what their links open. Reviews
and hints are worked out from that same journal, and nothing of them is stored.

Of Stet's own parts it uses the look, icons, data_table, dialog, tabs, toasts, tooltips and
shortcuts. The plot's dots have a caption in place of a tooltip, which would cover the lines that
they trace. The arrows and Enter aren't among the shortcuts, since they belong to the party that has
the focus. There's no part for charts, so the plot is drawn by hand. On a phone the logbook and a
review are narrower tables, and not data_table's cards, so that rows can be compared down a column.
"Link copied" is beside its button and isn't a toast, since a phone shows just one of those, and
the notices of lost stars would hide it.
