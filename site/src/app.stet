// A game in which a volcano throws lava into the sea, to build a road for a goat.
import widgets/tooltips { Tooltips }
import ./controls { Controls }
import ./crossings { Crossings }
import ./heading { Heading }
import ./report { Report }
import ./stage { Sea }

view Page() {
  var is_choosing = false

  <main class="dark">
    <div class="stage"><Sea/><Heading on.show_crossings={@is_choosing = true}/></div>
    <div class="dock"><Report on.show_crossings={@is_choosing = true}/><Controls/></div>
    if @is_choosing { <Crossings on.close={@is_choosing = false}/> }
    <Tooltips/>
  </main>
}
