// The controls along the bottom of the page.
import icons { Icon }
import ./aiming
import ./rules/aim { Aim, BlobSize }
import ./session
import ./stage
import ./words

pub view Controls() {
  <div class="controls">
    <Reserve/>
    <Sizes/>
    <Sliders/>
    <div class="actions">
      <button class="primary" disabled={not session.game.can_throw()} on.click={aiming.lob()}>
        <Icon name={icons.flame}/>"Lob"
      </button>
      <button disabled={session.game.stage is not :building} on.click={session.call_goat()}>
        <Icon name={icons.flag}/>"Send the goat"
      </button>
    </div>
  </div>
}

view Reserve() {
  (reserve, supply) = (session.game.reserve, session.game.level.supply)

  <div class="reserve">
    <p class="caption">"Lava left" <b id="reserve">"{reserve} of {supply}"</b></p>
    <div class="tank"><div style.width="{reserve * 100 / supply}%"></div></div>
  </div>
}

view Sizes() {
  <div class="sizes" role="group" aria-label="Size">
    for size in BlobSize.all {
      <button
        class="plain"
        aria-label="{size.label}, {size.units} units"
        aria-pressed={aiming.aim.size == size}
        on.click={aiming.choose_size(size)}
      >
        <span class="blob blob-{size.name}"></span>
        <span>{size.label}<small>"{size.units} units"</small></span>
      </button>
    }
  </div>
}

view Sliders() {
  // A slider that has the focus keeps the arrow keys for itself.
  <div class="sliders" on.keydown={if event.key.starts_with("Arrow") { event.stop_propagation() }}>
    <label>
      <span class="caption">
        "Direction" <b id="direction">{words.direction(aiming.aim.direction)}</b>
      </span>
      <input
        type="range"
        aria-label="Direction"
        class.flipped={stage.is_tall}
        min="-90"
        max="90"
        value={aiming.aim.direction}
        on.input={aiming.steer(Aim { ..aiming.aim, direction: value })}
      />
    </label>
    <label>
      <span class="caption">"Strength" <b id="strength">"{aiming.aim.strength}%"</b></span>
      <input
        type="range"
        aria-label="Strength"
        min="0"
        max="100"
        value={aiming.aim.strength}
        on.input={aiming.steer(Aim { ..aiming.aim, strength: value })}
      />
    </label>
  </div>
}
