// How to play.
import widgets/dialog { Dialog }
import widgets/shortcuts
import ./keys
import ./rules/footing { step_limit }

pub view Help(on.close) {
  <Dialog class="dark help" aria-label="How to play" on.close={on.close()}>
    <h2 tabindex="-1" autofocus>"A small volcano wants a road"</h2>
    <p>
      <b>"Lob lava. "</b>
      "Choose a size, and click where it should land. With a finger, drag to aim and lift to throw."
    </p>
    <p>
      <b>"Let the sea shape it. "</b>
      "Lava runs downhill until it hardens. Water chills its edge into a dam, which holds back the next flow."
    </p>
    <p>
      <b>"Cool it slowly. "</b>
      "A thick pool that's sheltered from the water cracks into broad, pale columns. Those that you raise from the sea count toward a star."
    </p>
    <p>
      <b>"Mind the goat. "</b>
      "It needs cool, dry ground all the way to the flag, and steps at most {step_limit} up or down. Get it across in no more throws than par for another star."
    </p>
    <p>
      <b>"Spare its legs. "</b>
      "The climb is the sum of the rises of the goat's upward steps, and of the shortest ways across, it takes the one that climbs least."
    </p>
    <p>
      <b>"Read the forecast. "</b>
      "It shows how things would end if you threw now, and no more. A cell that would gain rock has a ripple if it would stay wet, an outline if it would be dry, and a double outline if it would be a broad column. The eye turns it off and on."
    </p>
    <p>
      <b>"Close the gap. "</b>
      "When the goat fails, yellow diamonds mark the gap: the wet cells on the way to the flag that would take the least rock to fill, however steep that way is."
    </p>
    <p>
      <b>"Skip the wait. "</b>
      "Skip, beside the eye, goes straight to where waiting would have ended."
    </p>
    <shortcuts.Sheet commands={keys.commands}/>
    <footer><button class="primary" on.click={on.close()}>"Back to the sea"</button></footer>
  </Dialog>
}
