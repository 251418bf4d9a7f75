// The way into a practice week, and what it adds to the lake.
import icons { Icon }
import widgets/dialog
import ./aiming
import ./game
import ./timetable { Day }

pub view SailAgain(day: Day) {
  var is_asking = false

  // A task ends with its view, so the question goes if the page catches up.
  task await_answer {
    run while @is_asking

    await ask(day)
    @is_asking = false
  }

  <button on.click={@is_asking = true}>"Sail {day.title} again"</button>
}

fn ask(day: Day) {
  change = if game.is_practice { "stay" } else { "become" }
  is_accepted = await dialog.confirm(
    "Sail {day.title} again?",
    detail: "The week will {change} practice, which has hints but can't set your best score. "
      + "All that you've sailed since {day.title} morning will be undone.",
    accept: "Sail it again",
  )

  if is_accepted { game.sail_again(day) }
}

pub view PracticeBadge() {
  <b class="practice">"Practice"</b>
}

// This floats over the scenery, so it takes no room from the rest of a phone's screen.
pub view PracticeBar() {
  <div class="practice-bar">
    <PracticeBadge/>
    <button class="hint" aria-keyshortcuts="H" on.click={aiming.give_hint()}>
      <Icon name={icons.lightbulb}/>
      "Hint"
    </button>
  </div>
}
