// The row that looks ahead, to how things will end.
import icons { Icon }
import ./session

pub view Ahead() {
  <div class="ahead">
    <button
      aria-label="Skip"
      data-tip="Skip the wait"
      disabled={not session.can_skip}
      on.click={session.skip()}
    >
      <Icon name={icons.skip_forward}/><span>"Skip"</span>
    </button>
  </div>
}
