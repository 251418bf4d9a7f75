// The end of the week.
import widgets/tabs
import ./debrief { Debrief }
import ./game
import ./logbook { Logbook }
import ./plot { Plot }
import ./practice { PracticeBadge }
import ./scoring
import ./share { Share }
import ./timetable { Day }

table Sheet | label: Str {
  plot      | "Plot"
  logbook   | "Logbook"
}

pub view Results() {
  var sheet = Sheet.plot
  var reviewing: Day? = none
  live played = game.current

  <section class="results" aria-label="Results" tabindex="-1" autofocus>
    <header>
      <div>
        <h2>
          if @played.stage() == :finished {
            "You saw the week out"
          } else {
            "Out of stars on {@played.day.title}"
          }
        </h2>
        <p class="summary">
          "You carried {@played.carried().with_commas()} people in {@played.trips.size.with_noun("party", "parties")}, "
          "and {@played.losses.size.with_noun("party", "parties")} gave up."
        </p>
        <p class="best">
          if game.is_practice {
            <PracticeBadge/>
            if scoring.best == 0 {
              " This week doesn't count for a score."
            } else {
              " Your best is {scoring.best.with_commas()}."
            }
          } else if @played.carried() >= scoring.best {
            "That's your best yet."
          } else {
            "Your best is {scoring.best.with_commas()}."
          }
        </p>
      </div>
      <button class="primary" on.click={game.start_over()}>"Sail a new week"</button>
    </header>
    <Share/>
    <div class="reviews">
      for day in Day.all[..Int(@played.day) + 1] {
        <button class="small" on.click={@reviewing = day}>"Review {day.title}"</button>
      }
    </div>
    <tabs.Tabs
      id="sheets"
      aria-label="Your splits"
      items={Sheet.all}
      selected={@sheet}
      on.select={@sheet = value}
    >
      view label(tab) { {tab.label} }
    </tabs.Tabs>
    <tabs.Panel id="sheets">
      match @sheet {
        :plot => <Plot played={@played}/>
        :logbook => <Logbook trips={@played.trips}/>
      }
    </tabs.Panel>
    <p class="footnote">
      "In 1742, Goldbach guessed that every even number above 2 is the sum of two primes. "
      "Nobody has proved it yet, so this lake only books parties that its fleet can carry."
    </p>
  </section>
  if @reviewing is some(day) { <Debrief day={day} on.close={@reviewing = none}/> }
}
