// The fifth stage, which shows the classes and rules at the chosen tolerance.
import ../outcome
import ../pipeline
import ../rules/pairs { Side }
import ../stage
import ./class_lists { ClassLists }
import ./listings { Listings }
import ./map { PairMap }
import ./proof { Proof }
import ./tolerance { TolerancePanel }

pub view ClassesStage() {
  <WhenCondensed>
    <TolerancePanel/>
    <PairMap/>
    <Proof/>
    <Listings/>
  </WhenCondensed>

  // Her own classes outlast an emptied list, with their letters waiting.
  if pipeline.settled.is_empty() and Side.all.any(side => not pipeline.places(side).of.is_empty()) {
    <ClassLists/>
  }
}

// Draws its children once there's a result to show.
pub view WhenCondensed(children: view()) {
  if pipeline.settled.is_empty() {
    <div class="empty">
      <p>"There are no pairs to condense yet."</p>
      <button on.click={stage.show(:list)}>"Go to the list"</button>
    </div>
  } else if outcome.steps.is_empty() {
    <div class="empty" role="status"><span class="spinner"></span>"Grouping the letters…"</div>
  } else {
    children()
  }
}
