// A game in which a volcano throws lava into the sea, to build a road for a goat.
import ./controls { Controls }
import ./stage { Sea }

view Page() {
  <main class="dark">
    <div class="stage"><Sea/></div>
    <div class="dock"><Controls/></div>
  </main>
}
