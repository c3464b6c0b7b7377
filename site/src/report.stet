// The line that says what to do, or how the goat got on.
import ./session
import ./words

pub view Report(on.show_crossings) {
  live has_failed = session.game.has_failed()

  <div class="report" class.won={session.game.is_won()} class.failed={@has_failed}>
    <p id="report" role="status">{words.report(session.game, session.gap_cells.size)}</p>
    if @has_failed and session.game.reserve == 0 {
      <button class="primary" on.click={session.start_over()}>"Try again"</button>
    } else if session.game.is_won() and session.next_level is some(next) {
      <button class="primary" on.click={session.open(next)}>"Next crossing"</button>
    } else if session.game.is_won() {
      <button class="primary" on.click={on.show_crossings()}>"See all your stars"</button>
    }
  </div>
}
