# Two Boats per Party

Every boat at this lake has a prime number of seats, and every tour party is even. Slice each party
so that it exactly fills two boats. Those are then away for 30 seconds, so a careless split strands
the next group.

- **To slice,** point along a party and click, or slide a finger and lift it. With the keys, pick a
  pier with 1 to 4, move the cut with ← and →, and press Enter. P pauses, and M mutes.
- **A party turns red** if your cut would leave it without a pair. The coaches show who's next.
- **A week has six days,** each with a faster queue. Every evening the fleet gains the next prime,
  and a twin of a boat that you choose.
- **A party that gives up costs one of five stars,** and a day without a loss wins one back.
- **The clock** starts with each day's first slice, and skips ahead while nobody can sail. Untimed
  stops it while somebody can.
- **The week ends** with a plot of the splits that you used, among all those that your fleet allows.

The browser keeps your best score and your settings. A reload starts a new week.

The page is written in Stet, whose pages are experimental, and has only been tried in Chromium.
It needs Node 22.15 or later, and the tests need Chromium too.

    stet run --watch                  # serves the page
    stet prove --thorough             # proves the claims
    stet test --thorough --scripts    # runs the tests
    stet release                      # writes the site to site/dist

## An open question

Does a split "leave without a pair" a party that already had none? Here it does, so the warning
marks every other waiting party that would have no pair afterward. The tag tells the two apart, as
"Stranded" or "Still no pair", and the plot and logbook only blame a split for the first kind.

## The rules, and what's proved

1. **A party leaves only in two available boats whose prime capacities add up to it exactly.**
   It's proved that a launch takes two different boats that are in and that the party fills, sends
   just those away for a whole trip, and removes just that party. A cut is refused only if no two
   boats fit it, and then nothing changes. Passing time removes no waiting party that still has
   patience (`harbor.stet`). A boat's type only admits a prime, by a test that's proved to match the
   definition (`primes.stet`).
2. **Every generated party can be served by some pair in the owned fleet.** That's proved of the
   generator, for any fleet and seed (`timetable.stet`), and of every party on the road or on a pier
   (`harbor.stet`). The pair may be out on the lake when it's needed, which is the game.
3. **The warning marks precisely those waiting parties that a proposed split would leave without a
   pair.** It's proved that the warning's list has another waiting party just when every pair that
   could take it includes one of the split's boats, and is empty for a cut that can't sail
   (`warning.stet`). Drawing that list on the right piers is only tested.

It's also proved that each trip in the week's record adds up, and that the stars stay from 0 to 5.
The proofs don't say that a call ends, or that it never panics.

The rest is only tested: turning a gesture into a cut, the clock, arrivals, when stars are lost and
won, the fleet's growth, the reasons given for a refusal, the totals, the plot and what's saved. One
page test plays a whole week from what the page shows. No test listens to the sound.

## The code

It's all in site/src, with each file's tests and styles beside it.

| Part | Files |
|-|-|
| The rules | `primes`, `fleet`, `harbor`, `warning`, `timetable`, `week` |
| Plain functions for the views | `cut`, `advice`, `pace`, `route`, `tally` |
| State and effects | `game`, `saved`, `keys`, `sound` |
| Views of play | `app`, `banner`, `lake`, `scenery`, `piers`, `crowd`, `tourists`, `road` |
| Other screens | `boatyard`, `pause`, `results`, `plot`, `logbook` |

Of Stet's own parts it uses the look, icons, data_table, dialog, tabs, toasts, tooltips and
shortcuts. The plot's dots have a caption in place of a tooltip, which would cover the lines that
they trace. The arrows and Enter aren't among the shortcuts, since they belong to the party that has
the focus. There's no part for charts, so the plot is drawn by hand.
