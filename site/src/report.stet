// The line that says what to do, or how the goat got on.
import ./session
import ./words

pub view Report() {
  live has_failed = session.game.verdict() is some(trek) and not trek.has_crossed

  <div class="report" class.won={session.game.is_won()} class.failed={@has_failed}>
    <p id="report" role="status">{words.report(session.game)}</p>
    if @has_failed and session.game.reserve == 0 {
      <button class="primary" on.click={session.start_over()}>"Try again"</button>
    }
  </div>
}
