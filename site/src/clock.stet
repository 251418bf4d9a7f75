// The clock, which moves the week on at each of the browser's frames.
import ./game
import ./greeting
import ./other_tabs
import ./pace { Step, longest_frame }
import ./settings

task keep_time {
  run while not game.is_paused
    and not greeting.is_asking
    and game.current.stage() != :ruined
    and game.clock_pace != :still

  var last_frame = await next_frame()
  loop {
    now = await next_frame()
    frame = (now - last_frame).clamp(0, longest_frame)
    if not other_tabs.catch_up() {
      game.pass_time(Step(pace.step(game.current.harbor, settings.is_untimed, frame)))
    }

    last_frame = now
  }
}

pub fn next_frame() -> Int {
  (await Window.next_frame()).round().to_int() else panic("a frame's time is a number")
}
