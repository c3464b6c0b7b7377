// What's written across the sky: the crossing's name, and the tools.
import icons { Icon }
import ./session

pub view Heading() {
  <header>
    <hgroup>
      <h1>"Lob a Lava Causeway"</h1>
      <p id="level">{session.game.level.name}</p>
    </hgroup>
    <div class="tools">
      <button
        aria-label="Undo"
        data-tip="Undo"
        disabled={not session.can_undo}
        on.click={session.take_back()}
      >
        <Icon name={icons.undo_2}/>
      </button>
      <button
        aria-label="Start over"
        data-tip="Start over"
        disabled={not session.has_begun}
        on.click={session.start_over()}
      >
        <Icon name={icons.rotate_ccw}/>
      </button>
    </div>
  </header>
}
