// The list of crossings to choose from.
import icons { Icon }
import widgets/dialog { Dialog }
import ./progress
import ./rules/level { Level }
import ./rules/levels { levels }
import ./rules/stars { Star }
import ./session

pub view Crossings(on.close) {
  fn choose(level: Level) {
    session.open(level)
    on.close()
  }

  <Dialog class="dark" aria-label="Choose a crossing" on.close={on.close()}>
    <h2>"Choose a crossing"</h2>
    <ol>
      for index, level in levels key index {
        earned = progress.stars_of(level.name)
        is_open = level.name == session.game.level.name
        <li>
          <button
            class="plain"
            aria-label="{level.name}, {earned.size.with_noun("star", "stars")}"
            aria-current={is_open}
            autofocus={is_open}
            on.click={choose(level)}
          >
            <span class="ordinal">{index + 1}</span>
            <span class="name">{level.name}<small>"{level.supply} units of lava"</small></span>
            for star in Star.all {
              <span class="star" class.lit={earned.has(star)}><Icon name={icons.star}/></span>
            }
          </button>
        </li>
      }
    </ol>
    <footer><button on.click={on.close()}>"Close"</button></footer>
  </Dialog>
}
