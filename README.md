# Two Boats per Party

Every boat at this lake has a prime number of seats, and every tour party is even. Slice each party
so that it exactly fills two boats. Those are then away for 30 seconds, so a careless split strands
the next group.

- **To slice,** point along a party and click, or slide a finger and lift it. With the keys, pick a
  pier with 1 to 4, move the cut with ← and →, and press Enter. P pauses. M mutes, even on the
  pause screen, in the boatyard and in a review.
- **A pier ignores clicks and taps for half a second** after its party goes or a dialog closes, so
  the rest of a double click can't slice a party that you haven't seen.
- **A party turns red** if your cut would take its last pair, and lilac if it has none already. The
  advice, the plot and the logbook only blame a cut for the red ones. The coaches show who's next.
- **A party is waiting from the moment that it's due,** so one whose coach is "here" is marked on
  that coach, with a sign. Its patience only starts on a pier.
- **A week has six days,** each with a faster queue. Every evening the fleet gains the next prime,
  and a twin of a boat that you choose.
- **A party that gives up costs one of five stars,** and a day without a loss wins one back.
- **The clock** starts with each day's first slice, and skips ahead while nobody can sail. Untimed
  stops it while somebody can.
- **The week ends** with a plot of the splits that you used, among all those that your fleet allows.
  Point at one to trace its boats, or Tab into the plot and use ← and →.
- **A phone shows it all without scrolling,** from 320 × 680 upright or 667 × 375 on its side, where
  the piers are in two rows and the title goes. It shows two coaches where a wide window shows
  three, and just the newest notice. The boatyard's buttons all show too. The rules and a review's
  rows scroll down.
- **So does any larger window,** with at least two coaches. One that's under 650 pixels high, or 680
  if it's under 1000 wide, has its piers in two rows and shows just the newest notice. Under 500
  high, it looks like a phone on its side.
- **The pause screen opens at the first rule,** with the week's number and the buttons in view. The
  rules scroll behind those, and notices go below the first one.

A day can be reviewed, and sailed again as practice.

- **The boatyard reviews the day just played,** and the results review any day that was begun. Each
  party has a row: its size, when it was due, what became of it, and its split in a way through.
  No sum is broken across lines. Notices are hidden while a review is open.
- **One that gave up "had a pair"** if one was in during the last millisecond of its patience.
  Otherwise its row names the latest trip before then that took the last pair for its size.
- **A way through** gives every party a split by which it could sail the moment that it's due, even
  a party that gave up. It keeps your splits, in the order that you made them, for as long as any
  can. The first that it can't keep is the **wrong turn**. When you made them doesn't matter.
- **Sailing a day again** brings back its morning, and drops that day and the later ones. Each
  review offers it, and so does the pause screen after today's first slice. Both ask first.
- **The week is then practice** to its end, and never sets the best score.
- **A hint** is only for practice. Its button, or H, aims the earliest party on a pier by a way
  through that keeps all of today's splits. If there's none, it drops your aim and names the wrong
  turn, until you aim again, come back from a pause, or that party goes.

A week can be sent to a friend.

- **Every week has a number,** from 0 to 999999999, and the first is 2096. The pause screen and the
  results show it beside "Copy link". If the browser won't copy, they show the link instead.
- **A link is the page's address and `?week=2096`,** with nothing else. It starts that week on
  Tuesday morning, by the usual rules, and can set a best score.
- **If a different week is under way,** the page asks before abandoning it, and the clock waits.
  Cancel or Escape brings that week back as a reload would.
- **If that same week is under way,** it carries on, so a link never undoes a slice or a loss.
- **A week that you've practiced opens as practice,** with a notice, so that a week that you've had
  hints for can't come round again for a score. Your friend can still score with it. Practice from
  before there were links counts for week 2096, since nothing says which week it was.
- **A number is digits alone,** and may begin with zeros. For anything else after `week=`, a notice
  says "There's no such week.", and the page opens as it does with no link.
- **The link stays in the address until the first slice,** so a reload before then opens it again.
  It also goes once it's refused or cancelled, or you start a new week.

The browser keeps your best score, your settings, the numbers of the weeks that you've practiced
and, from its first slice, the week that you're in.

- **A week outlasts a reload or a closed tab,** with the same parties to come. It's saved at each
  slice, loss and arrival, and each second, so the clock goes back by less than one. It comes back
  paused if the day's clock had started, and an evening comes back as that evening.
- **A practice week is kept from the moment that it's chosen,** even if the week had ended.
- **A new week opens** if none was kept, or if the kept one has ended, was abandoned, can't be read
  or breaks the rules. With no link, it's the fixed first week only until you have a best score or
  have practiced, so that a week that you've had hints for can't come round again for a score.
- **If storage is full,** a notice says so once, and play goes on. A reload then finds the last save
  that worked, but never one from before the week became practice.
- **Practice that couldn't be saved is tried again** at each slice and loss, each second and as you
  leave the page, even if you've gone on to another week. Once it's stored, a copy of that week
  that's under way in another tab becomes practice too, the next time that it's saved.

A browser has one week under way, however many tabs it has.

- **A tab catches up** once another has saved, ended or abandoned a week. It does so before it takes
  a slice, moves its clock or saves, and drops whatever it was about to do. It shows what a reload
  would, and a notice says "Play has moved on in another tab or page."
- **It also catches up as soon as you return to it,** and so does a page that Back or Forward brings
  back. One whose link is still in the address waits for your answer, or your first slice.
- **Results stay** until you leave them, or say yes to sailing a day again.
- **A yes is to the week that was showing.** If that week has had a slice, a new day or a second try
  elsewhere, or has gone, the tab catches up instead, and a link asks again. The yes still counts if
  only the week's clock has run.
- **If nothing has changed elsewhere,** a tab carries on, even with full storage. Leaving a week that
  was never saved changes nothing for the others.

It has these limits.

- A link can't ask about a week, or know of practice, that could never be saved.
- A week that ended without practice can be sailed again for a score.
- Timed and untimed weeks share one best score.
- Reloading the results, or a random week before its first slice, opens another week.
- Untimed holds the clock even when a hint's boats are still away.
- Tabs share the Untimed switch, so turning it off in one starts the clock in another.
- A finger that's held on a cut through pressing P still slices as it lifts.
- While the clock runs in a window that's in view, a second window keeps catching up with it, and
  comes back paused. Pause the first to play in the second.

The page is written in Stet, whose pages are experimental, and has only been tried in Chromium.
It needs Node 22.15 or later, and the tests need Chromium too.

    stet run --watch                  # serves the page
    stet prove --thorough             # proves the claims
    stet test --thorough --scripts    # runs the tests
    stet release --scripts            # writes the site to site/dist

Without `--scripts`, the tests of colors and of Back can't run, and `stet test` ends as inconclusive.

## The rules, and what's proved

The proofs are about the game's rules, in the files named below. They don't say that the page calls
those rules rightly, or shows or saves their answers. Nor do they say that a call ends, or that it
never panics. Where the compiler can't show that a size is even, an index is in range or a sum fits,
that's checked as the page runs.

**Rules 4, 7, 9 and 10 need working storage.**

1. **A party leaves only in two available boats whose prime capacities add up to it exactly.**
   It's proved that every boat is prime (`primes.stet`), and that a slice takes two different boats
   that are in and that the party fills. Just those two go, for a whole trip, and the other parties
   wait as before (`harbor.stet`). That trip is the one that's logged. A cut is refused only if no
   two boats that are in fit it, or the last star has gone, and then nothing changes (`week.stet`,
   `journal.stet`).
2. **Every generated party can be served by some pair in the owned fleet.** That's proved for any
   fleet and week (`timetable.stet`), and of every party on the road or on a pier (`harbor.stet`).
   The pair may be out on the lake when it's needed, which is the game. But it's proved that every
   timetable has a way through: splits by which each party could sail the moment that it's due
   (`passage.stet`). Playing those through a week is only tested.
3. **The warning marks precisely those waiting parties that a proposed split would leave without a
   pair,** on piers or coaches. It's proved that a party is red just when the split would take its
   last pair, and lilac just when it has none already. A cut that can't sail marks nobody
   (`warning.stet`). Once the split has sailed, the parties that it marked are just the waiting ones
   with no pair (`week.stet`). Drawing the marks, wording the advice and keeping both up to date are
   only tested.
4. **A reload never undoes a slice or loss, or changes who's coming.** What's saved is a journal:
   the week's number, and all that has happened. It's proved that the journal always reads back as
   exactly the week that's being played, with the same parties to come. One that has been tampered
   with can't give a week that breaks the rules (`journal.stet`). Saving it at the right moments,
   and choosing whether to bring it back, are only tested.
5. **A split is the wrong turn just when some way through keeps all of that day's earlier splits,
   and none keeps it as well.** That's proved for any fleet, parties and splits. It's also proved
   that the way that's given works, and keeps every split before the wrong turn (`way.stet`).
   Reading the day's parties and splits from the journal, and putting the answer in rows, are only
   tested.
6. **An untimed day that's played by hints alone, from its morning, keeps nobody waiting.** This is
   only tested, on every day of generated weeks, and so is which party and cut a hint aims at. It's
   proved that a way that keeps today's splits is found if there is one (`way.stet`), and that its
   splits can sail in turn, each when its party is due (`passage.stet`). It's also proved that only
   a practice week gets a hint (`hint.stet`).
7. **Sailing again gives back exactly that morning. Once storage has worked since, that week never
   sets the best score in this browser.** It's proved that the week goes back to the moment that the
   day opened, and becomes practice. It stays practice through every slice, step of the clock, new
   day and reading of its journal, and a practice week has no score (`journal.stet`). A week that a
   link starts is practice just when its number is on the list of practiced weeks, and any week
   that's checked against the list and found there has no score (`link.stet`). Making that check at
   each save, saving the week, keeping the list and recording the best score are only tested.
8. **The same link and the same twins bring the same parties, in any browser.** It's proved that
   each number from 0 to 999999999 reads back as that week, and that a number out of that range, or
   anything but digits, names none (`link.stet`). It's also proved that two weeks with the same
   number and twins open each day with the same boats and parties, however they were played
   (`journal.stet`). Writing and reading the address are only tested. Nothing of the browser goes
   into the draw, but only Chromium has been tried.
9. **A link to another week never costs you the week that you're in, unless you agree.** This is
   mostly only tested: that the saved week comes back whatever the link says, that nothing erases it
   or saves over it, that the clock waits, and that cancelling changes nothing. One step is proved.
   The function that abandons a week for another only runs after a yes to some question, or after a
   week has been drawn at random (`app.stet`).
10. **No tab, link, Back or Forward undoes a slice or a loss, or costs you your week, unless you
    agree.** This is mostly only tested too. It's proved that the week is only saved or erased by a
    handler or task that has looked for newer play and found none (`app.stet`). That it looks again
    after each wait, that the look sees every change, and what catching up shows are only tested. A
    browser has no lock on its storage, so two windows that save within a few milliseconds of each
    other can still miss one another.

These are proved too:

- **Waiting.** As time passes, just the parties whose patience is over give up. Parties that are due
  take the free piers in order, with all their patience, and none comes early or goes missing
  (`harbor.stet`).
- **Stars.** They stay from 0 to 5. Each party that gives up is logged and costs one, and the slice
  that ends a day without a loss wins one back. Other slices and new days leave them alone
  (`week.stet`).
- **The record.** Each day's trips, losses and parties still to serve add up to the number that it
  brings. A trip is blamed for just the waiting parties whose last pair it took (`week.stet`).
- **A new day** opens just when it's evening and the twin is a size in the fleet. The fleet gains
  that twin and the next prime, every boat is in, and a party is waiting (`week.stet`).
- **A party's ways** are the splits that it could sail by now, each listed once (`fleet.stet`).
- **The clock** never hurries while a party on a pier could sail, and in an untimed game it stands
  still then. A party that's still on its coach doesn't count. Pauses aside, it doesn't otherwise
  stop between a day's first slice and its last party (`pace.stet`).

## What's only tested

- **The warning on the page** is read on all four piers and on a coach, with several parties marked,
  with twins, and under a cut that's held still while boats return or parties arrive. Through one
  Sunday, and while a coach is held up on another, every cut's marks and the parties that its advice
  names are compared with a plain model's.
- **The warning's colors** are read from screenshots: red and lilac, on signs, tags, piers and
  coaches, in a wide window and on a phone either way up.
- **Reloading.** The page is closed at eleven kinds of moment, and reloaded after every slice of a
  week. Other tests end or abandon the week, damage it and fill the storage.
- **Tabs and Back.** Two tabs make random moves, side by side or one behind the other, and the kept
  week may only go forward until it ends or there's a yes to it. Other tests catch up from a pause,
  a boatyard, a question and the results. A script presses Back and Forward in a real Chromium,
  which brings each page back as it was left.
- **Practice with full storage.** Six things that can follow the freeing of storage are each tried
  with three ways of meeting that week again, and none sets a best.
- **Larger windows.** On each day, in 64 sizes from 667 × 375 to 1920 × 1080, all that a player
  needs is in view and no figure covers another. The pause screen is opened in five ways, in nine
  sizes.
- **Phones.** On each day, in four sizes of window, all that a player needs is on the screen, no
  figure covers another or is under 11 pixels high, and aiming moves no pier. The logbook has no
  sideways scroll. No real phone, with its own fonts, has been tried.
- **Who gave up, and why.** Every row's fate is compared with a plain model's, through weeks that
  are played at random, and the wrong turn with a list of every way through. On the page, tests read
  the rows back, sail days again, and ask for hints by key, pointer and finger. They also try
  practice with full storage and in two tabs.
- **Practice and reviews on phones.** Hint and "Practice" cover nothing on any day, Sunday's review
  has no sideways scroll and no broken sum, and each evening's buttons are all in view.
- **Links.** They're copied by key, pointer and finger, and opened in a second browser. The question
  is tried by day, on a morning, on an evening, in practice and in a second tab. In the four sizes
  of phone, the longest number, its button and a link that wasn't copied are all in view. A
  browser's refusal to copy is faked.
- **Turning a gesture into a cut.** On a phone that's 320 pixels wide, each cut that can sail has at
  least 8 pixels to itself, in every size of party up to the largest, 78. One page test puts a
  finger on each such cut through a Sunday whose parties reach 70. Others check that a click slices
  the cut that's showing, and that a hasty press slices nobody, however a party turned up.
- **Whole weeks.** A search finds splits that keep nobody waiting, and plays them for generated
  seeds and twins, and once on the page. Another page test plays a week from what the page shows.
- **The rest:** running the clock, the reasons given for a refusal, the totals, the plot, what's
  saved, and that Wednesday's figures are whole and uncovered in five sizes of window.

No test listens to the sound, or times a review or a hint. By hand, a hint late on a Sunday took no
longer than any other key. In 20,000 each of Thursdays, Saturdays and Sundays, trying every way
through a day took at most 2,901 steps.

## The code

It's all in site/src, with each file's tests and styles beside it. In proofs/, `stet prove` keeps
the proofs that took it a long search, and test/back.mjs has the tests of Back. In test/drivers are
the programs that drive Chromium for those, and read a screenshot for `colors.tests`.

A kept week is played again from its seed, under the key "week". So a change to the timetable, the
generator or the rules changes or discards the weeks that players have kept, and can change what
their links open. Reviews and hints are worked out from that same journal, and nothing of them is
stored. The key "week-stamp" changes as each week is first kept, so that a tab can tell when one has
come and gone.

| Part | Files |
|-|-|
| The rules | `primes`, `fleet`, `harbor`, `warning`, `timetable`, `week`, `journal`, `link` |
| The rules of reviews and hints | `way`, `review`, `hint`, and the proofs in `passage` |
| Plain functions for the views | `cut`, `advice`, `pace`, `route`, `tally` |
| State and effects | `game`, `saved`, `keys`, `sound` |
| Views of play | `app`, `banner`, `lake`, `scenery`, `piers`, `crowd`, `tourists`, `road`, `practice` |
| Other screens | `boatyard`, `pause`, `results`, `plot`, `logbook`, `debrief`, `share` |

Of Stet's own parts it uses the look, icons, data_table, dialog, tabs, toasts, tooltips and
shortcuts. The plot's dots have a caption in place of a tooltip, which would cover the lines that
they trace. The arrows and Enter aren't among the shortcuts, since they belong to the party that has
the focus. There's no part for charts, so the plot is drawn by hand. On a phone the logbook and a
review are narrower tables, and not data_table's cards, so that rows can be compared down a column.
"Link copied" is beside its button and isn't a toast, since a phone shows just one of those, and
the notices of lost stars would hide it.
