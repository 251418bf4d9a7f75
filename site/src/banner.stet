// The title, the score and the controls, across the sky.
import icons { Icon }
import ./game
import ./settings
import ./timetable { Day }
import ./week { max_stars }

pub view Banner() {
  <header>
    <h1>"Two Boats per Party"</h1>
    <div class="score">
      <p class="day">
        <b>{game.current.day.title}</b>
        <small>"day {Int(game.current.day) + 1} of {Day.all.size}"</small>
      </p>
      <p class="carried"><b>{game.current.carried().with_commas()}</b><small>"carried"</small></p>
      <Stars/>
    </div>
    <div class="controls">
      <label data-tip="Stop the clock whenever somebody can sail">
        <input
          type="checkbox"
          role="switch"
          checked={settings.is_untimed}
          on.change={settings.set_untimed(checked)}
        />
        "Untimed"
      </label>
      <button
        class="ghost icon"
        aria-label={if settings.is_muted { "Unmute" } else { "Mute" }}
        data-tip="Sound"
        on.click={settings.toggle_muted()}
      >
        <Icon name={if settings.is_muted { icons.volume_x } else { icons.volume_2 }}/>
      </button>
      <button
        class="ghost icon"
        aria-label="Pause and rules"
        data-tip="Pause and rules"
        on.click={game.pause()}
      >
        <Icon name={if game.current.harbor.has_launched() { icons.pause } else { icons.info }}/>
      </button>
    </div>
  </header>
}

pub view Stars() {
  <span class="stars" role="img" aria-label="{game.current.stars} of {max_stars} stars">
    for star in 0..max_stars {
      <span class="star" class.kept={star < game.current.stars}><Icon name={icons.star}/></span>
    }
  </span>
}
