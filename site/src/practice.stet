// The way into a practice week, and what it adds to the lake.
import icons { Icon }
import ./aiming
import ./game
import ./question { AskingButton, Question }
import ./timetable { Day }

pub view SailAgain(day: Day) {
  change = if game.is_practice { "stay" } else { "become" }
  question = Question {
    title: "Sail {day.title} again?",
    detail: "The week will {change} practice, which has hints but can't set your best score. "
      + "All that you've sailed since {day.title} morning will be undone.",
    accept: "Sail it again",
  }

  <AskingButton question={question} on.accept={game.sail_again(day)}>
    "Sail {day.title} again"
  </AskingButton>
}

pub view PracticeBadge() {
  <b class="practice">"Practice"</b>
}

// This floats over the scenery, so it takes no room from the rest of a phone's screen.
pub view PracticeBar() {
  <div class="practice-bar">
    <PracticeBadge/>
    <button class="hint" aria-keyshortcuts="H" on.click={aiming.give_hint()}>
      <Icon name={icons.lightbulb}/>
      "Hint"
    </button>
  </div>
}
