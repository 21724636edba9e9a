// The fifth stage, which shows the classes and rules at the chosen tolerance.
import ../outcome
import ../pipeline
import ../stage
import ./listings { Listings }
import ./map { PairMap }
import ./proof { Proof }
import ./tolerance { TolerancePanel }

pub view ClassesStage() {
  <WhenCondensed>
    <TolerancePanel/>
    <PairMap/>
    <Proof/>
    <Listings/>
  </WhenCondensed>
}

// Draws its children once there's a result to show.
pub view WhenCondensed(children: view()) {
  if pipeline.settled.is_empty() {
    <div class="empty">
      <p>"There are no pairs to condense yet."</p>
      <button on.click={stage.show(:list)}>"Go to the list"</button>
    </div>
  } else if outcome.steps.is_empty() {
    <div class="empty" role="status"><span class="spinner"></span>"Grouping the letters…"</div>
  } else {
    children()
  }
}
