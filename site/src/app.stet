// A game in which a volcano throws lava into the sea, to build a road for a goat.
import widgets/tooltips { Tooltips }
import ./ahead { Ahead }
import ./controls { Controls }
import ./crossings { Crossings }
import ./heading { Heading }
import ./help { Help }
import ./keys
import ./pointer
import ./report { Report }
import ./stage { Sea }

type Overlay = crossings | help

view Page() {
  var overlay: Overlay? = none

  fn close_overlay() {
    @overlay = none
    pointer.ignore_second_click()
  }

  <main class="dark" on.keydown={keys.press(event)}>
    <div class="stage">
      <Sea/>
      <Heading on.show_crossings={@overlay = :crossings} on.show_help={@overlay = :help}/>
    </div>
    <div class="dock">
      <div class="lines">
        <Report on.show_crossings={@overlay = :crossings}/>
        <Ahead/>
      </div>
      <Controls/>
    </div>
    if @overlay == :crossings { <Crossings on.close={close_overlay()}/> }
    if @overlay == :help { <Help on.close={close_overlay()}/> }
    <Tooltips/>
  </main>
}
