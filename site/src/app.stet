// A game of splitting even parties between prime boats.
import ./keys
import ./piers { Piers }

view Page() {
  <main class="light" on.keydown={keys.press(event)}>
    <Piers/>
  </main>
}
