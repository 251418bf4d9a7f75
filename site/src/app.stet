// A game of splitting even parties between prime boats.
import widgets/toasts
import widgets/tooltips
import ./banner { Banner }
import ./boatyard { Boatyard }
import ./game
import ./keys
import ./lake { Lake }
import ./piers { Piers }
import ./road { Road }

view Page() {
  <main class="light on-{game.current.day.name}" on.keydown={keys.press(event)}>
    <Banner/>
    <Lake/>
    <Piers/>
    <Road/>
    if game.stage == :evening and game.current.day.next() is some(tomorrow) {
      <Boatyard tomorrow={tomorrow}/>
    }
    <toasts.ToastList/>
    <tooltips.Tooltips/>
  </main>
}
