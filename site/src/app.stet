// A game of splitting even parties between prime boats.
import widgets/dialog
import widgets/toasts
import widgets/tooltips
import ./banner { Banner }
import ./boatyard { Boatyard }
import ./game
import ./greeting
import ./keys
import ./lake { Lake }
import ./opening
import ./other_tabs
import ./pause { Pause }
import ./piers { Piers }
import ./practice { PracticeBar }
import ./results { Results }
import ./road { Road }
import ./saved
import ./share { BrowserCopier, Copier }

with Copier = BrowserCopier {}

// Only the buttons that draw a week at random can abandon this one without a yes.
claim before game.change_week(_) {
  opening.random_week returned _ or dialog.confirm returned true
}

// No handler or task saves or erases the week without first looking for newer play.
claim before saved.write_journal(_) {
  other_tabs.catch_up returned false or other_tabs.catch_up_ignoring_clock returned false
}

claim before saved.erase_week() {
  other_tabs.catch_up returned false or other_tabs.catch_up_ignoring_clock returned false
}

view Page() {
  <main
    class="light on-{game.current.day.name}"
    class.over={game.is_over}
    on.keydown={keys.press(event)}
  >
    <Banner/>
    if game.is_over {
      <Results/>
    } else {
      if game.is_practice { <PracticeBar/> }
      <Lake/>
      <Piers key={other_tabs.catch_ups}/>
      <Road/>
    }
    // These wait for a link's question, since one Escape closes all that open with the page.
    if not greeting.is_asking {
      if game.stage == :evening and game.current.day.next() is some(tomorrow) {
        <Boatyard key={other_tabs.catch_ups} tomorrow={tomorrow}/>
      }
      if game.is_paused { <Pause key={other_tabs.catch_ups}/> }
    }
    <dialog.ConfirmDialog/>
    <toasts.ToastList/>
    <tooltips.Tooltips/>
  </main>
}
