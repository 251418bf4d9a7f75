// The end of the week.
import ./game
import ./plot { Plot }

pub view Results() {
  live played = game.current

  <section class="results" aria-label="Results" tabindex="-1" autofocus>
    <header>
      <div>
        <h2>
          if @played.stage() == :finished {
            "You saw the week out"
          } else {
            "Out of stars on {@played.day.title}"
          }
        </h2>
        <p class="summary">
          "You carried {@played.carried().with_commas()} people in {@played.trips.size.with_noun("party", "parties")}, "
          "and {@played.losses.size.with_noun("party", "parties")} gave up."
        </p>
      </div>
      <button class="primary" on.click={game.start_over()}>"Sail a new week"</button>
    </header>
    <Plot played={@played}/>
    <p class="footnote">
      "In 1742, Goldbach guessed that every even number above 2 is the sum of two primes. "
      "Nobody has proved it yet, so this lake only books parties that its fleet can carry."
    </p>
  </section>
}
