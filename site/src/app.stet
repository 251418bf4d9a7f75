// A game of splitting even parties between prime boats.
import ./piers { Piers }

view Page() {
  <main class="light">
    <Piers/>
  </main>
}
