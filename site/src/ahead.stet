// The row that looks ahead, to how things will end.
import icons { Icon }
import ./aiming
import ./progress
import ./session
import ./words

pub view Ahead() {
  live warns = aiming.foreseen is some(foreseen) and foreseen.is_dead_end()

  <div class="ahead">
    <p id="forecast" class.warns={@warns}>
      if aiming.foreseen is some(foreseen) { {words.foretell(foreseen)} }
    </p>
    <Spoken/>
    <button
      aria-label="Forecast"
      data-tip="Forecast"
      aria-pressed={progress.shows_forecast}
      on.click={progress.toggle_forecast()}
    >
      <Icon name={if progress.shows_forecast { icons.eye } else { icons.eye_off }}/>
      <span>"Forecast"</span>
    </button>
    <button
      aria-label="Skip"
      data-tip="Skip the wait"
      disabled={not session.can_skip}
      on.click={session.skip()}
    >
      <Icon name={icons.skip_forward}/><span>"Skip"</span>
    </button>
  </div>
}

// A screen reader is told the forecast once it has held still, since flowing lava can change it at
// every tick.
view Spoken() {
  var said = ""
  live latest: Text = if aiming.foreseen is some(foreseen) {
    target = foreseen.ending.seabed.cells[aiming.aim.landing()]
    "{words.foretell(foreseen)} The target would be {words.describe(target)}."
  } else {
    ""
  }

  task say {
    restart on @latest

    await sleep(1s)
    @said = @latest
  }

  <p id="spoken" class="sr-only" aria-live="polite" aria-atomic="true">{@said}</p>
}
