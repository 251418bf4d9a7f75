// The pause screen, which also explains the game.
import widgets/dialog
import widgets/shortcuts
import ./game
import ./keys
import ./practice { SailAgain }
import ./question { AskingButton, Question }
import ./share { Share }
import ./timetable { trip_time }

const abandon = Question { title: "Abandon this week?", accept: "Abandon it", is_destructive: true }

pub view Pause() {
  <dialog.Dialog
    class="pause"
    aria-label="Paused"
    on.close={game.resume()}
    on.keydown={keys.press_in_dialog(event)}
  >
    <h2>"Harbor rules"</h2>
    <ul>
      <li>
        <b>"Every boat is prime, and every party is even. "</b>
        "Slice a party so that it exactly fills two boats. They'll be away for {trip_time / 1000} seconds."
      </li>
      <li>
        <b>"Look before you slice. "</b>
        "A party is waiting once it's on a pier, or its coach is here. If your cut would take its last pair, it turns red. "
        "If it has no pair already, it turns lilac. Later coaches get no warning, so watch the road."
      </li>
      <li>
        <b>"Last until Sunday night. "</b>
        "A party that gives up costs a star, and a day on which nobody does wins one back."
      </li>
      <li>
        <b>"Review a day. "</b>
        "The boatyard and the results show who gave up and why, your wrong turn, and a way through that keeps nobody waiting."
      </li>
      <li>
        <b>"Sail it again. "</b>
        "Go back to a day's morning from its review, or to today's from here. The week is then practice, and can't set your best score. "
        "In practice, Hint or H aims the next split of a way through."
      </li>
    </ul>
    <p>
      "Point and click, or slide a finger and lift it. Slide off either end to change your mind. "
      "With the keys, pick a pier, move the cut with ← and →, and press Enter."
    </p>
    <shortcuts.Sheet class="key-list" commands={keys.commands}/>
    <div class="foot">
      <Share/>
      <footer>
        <AskingButton class="ghost" question={abandon} on.accept={game.start_over()}>
          "Start a new week"
        </AskingButton>
        if game.current.harbor.has_launched() { <SailAgain day={game.current.day}/> }
        <button class="primary" autofocus on.click={game.resume()}>"Back to the lake"</button>
      </footer>
    </div>
  </dialog.Dialog>
}
