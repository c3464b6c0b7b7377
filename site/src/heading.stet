// What's written across the sky: the crossing's name, its goals and the tools.
import icons { Icon }
import ./ruler
import ./rules/stars { Star }
import ./session
import ./sound
import ./words

pub view Heading(on.show_crossings, on.show_help) {
  <header>
    <hgroup>
      <h1>"Lob a Lava Causeway"</h1>
      <p id="level">{session.game.level.name}</p>
    </hgroup>
    <Goals/>
    <div class="tools">
      <Tool label="Undo" disabled={not session.can_undo} on.click={session.take_back()}>
        <Icon name={icons.undo_2}/>
      </Tool>
      <Tool label="Start over" disabled={not session.has_begun} on.click={session.start_over()}>
        <Icon name={icons.rotate_ccw}/>
      </Tool>
      <Tool label="Show heights" aria-pressed={ruler.is_on} on.click={ruler.toggle()}>
        <Icon name={icons.ruler}/>
      </Tool>
      <Tool label="Sound" aria-pressed={sound.is_on} on.click={sound.toggle()}>
        <Icon name={if sound.is_on { icons.volume_2 } else { icons.volume_x }}/>
      </Tool>
      <Tool label="Crossings" on.click={on.show_crossings()}><Icon name={icons.map}/></Tool>
      <Tool label="How to play" on.click={on.show_help()}>
        <Icon name={icons.circle_question_mark}/>
      </Tool>
    </div>
  </header>
}

view Tool(label: Str, children: view(), ...button) {
  <button aria-label={label} data-tip={label} ...>children()</button>
}

view Goals() {
  live earned = stars.earned(session.game)

  <ul class="goals" aria-label="Stars to earn">
    for star in Star.all {
      <li class="star" class.lit={@earned.has(star)}>
        <span role="img" aria-label={if @earned.has(star) { "Earned" } else { "Not earned" }}>
          <Icon name={icons.star}/>
        </span>
        {words.goal(star, session.game)}
        if star != :crossing and not session.game.is_won() { <Mark star={star}/> }
      </li>
    }
  </ul>
}

// How a goal stands until the goat is across. More throws can add columns, but can't mend par.
view Mark(star: Star) {
  is_met = stars.is_met(star, session.game)
  (label, icon) = if is_met {
    ("Met so far", icons.check)
  } else if star == :par {
    ("Missed", icons.x)
  } else {
    ("Not met yet", icons.ellipsis)
  }

  <span class="mark" class.met={is_met} role="img" aria-label={label}><Icon name={icon}/></span>
}
