// What the page says as it opens or catches up, and what becomes of the link that it came by.
import router
import widgets/dialog
import widgets/toasts
import ./game
import ./link { WeekNumber }
import ./opening
import ./other_tabs
import ./turnover

pub live is_asking = game.visit.offered is not none
live is_linked_week = game.visit.link is :week(named) and named == game.number

task greet {
  restart on other_tabs.catch_ups

  if game.visit.link == :broken { toasts.show("There's no such week.", kind: :warning) }
  tell_of_practice()
  if other_tabs.catch_ups > 0 { toasts.show("Play has moved on in another tab or page.") }
  if game.visit.offered is some(other) { await offer(other) }
}

fn tell_of_practice() {
  if @is_linked_week and game.is_practice {
    toasts.show("You've practiced this week, so it can't set your best score.")
  }
}

fn offer(other: WeekNumber) {
  question = "Abandon this week for week {other}?"
  if await dialog.confirm(question, accept: "Abandon it", is_destructive: true) {
    if other_tabs.catch_up_ignoring_clock() { return }
    game.change_week(opening.linked_week(other))
    tell_of_practice()
  } else {
    clear_address()
    if not other_tabs.catch_up() { turnover.give_time_to_see_all() }
  }

  game.end_offer()
}

// A reload needs the link until the first slice keeps its week. After that, it would only bring
// back a question that has been answered, or a week that has been left.
task drop_link {
  run while not @is_asking and (not @is_linked_week or not game.current.trips.is_empty())

  clear_address()
}

fn clear_address() {
  if opening.link_in_address() != :absent { router.replace("/") }
}
