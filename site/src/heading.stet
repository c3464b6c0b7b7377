// What's written across the sky: the crossing's name, its goals and the tools.
import icons { Icon }
import ./rules/stars { Star }
import ./session
import ./sound
import ./words

pub view Heading(on.show_crossings) {
  <header>
    <hgroup>
      <h1>"Lob a Lava Causeway"</h1>
      <p id="level">{session.game.level.name}</p>
    </hgroup>
    <Goals/>
    <div class="tools">
      <button
        aria-label="Undo"
        data-tip="Undo"
        disabled={not session.can_undo}
        on.click={session.take_back()}
      >
        <Icon name={icons.undo_2}/>
      </button>
      <button
        aria-label="Start over"
        data-tip="Start over"
        disabled={not session.has_begun}
        on.click={session.start_over()}
      >
        <Icon name={icons.rotate_ccw}/>
      </button>
      <button
        aria-label="Sound"
        data-tip="Sound"
        aria-pressed={sound.is_on}
        on.click={sound.toggle()}
      >
        <Icon name={if sound.is_on { icons.volume_2 } else { icons.volume_x }}/>
      </button>
      <button aria-label="Crossings" data-tip="Crossings" on.click={on.show_crossings()}>
        <Icon name={icons.map}/>
      </button>
    </div>
  </header>
}

view Goals() {
  live earned = stars.earned(session.game)

  <ul class="goals" aria-label="Stars to earn">
    for star in Star.all {
      <li class="star" class.lit={@earned.has(star)}>
        <span role="img" aria-label={if @earned.has(star) { "Earned" } else { "Not earned" }}>
          <Icon name={icons.star}/>
        </span>
        {words.goal(star, session.game)}
      </li>
    }
  </ul>
}
