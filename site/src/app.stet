// A game in which a volcano throws lava into the sea, to build a road for a goat.
import widgets/tooltips { Tooltips }
import ./controls { Controls }
import ./heading { Heading }
import ./report { Report }
import ./stage { Sea }

view Page() {
  <main class="dark">
    <div class="stage"><Sea/><Heading/></div>
    <div class="dock"><Report/><Controls/></div>
    <Tooltips/>
  </main>
}
