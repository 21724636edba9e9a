// The slider and the rounding, with what each tolerance saves and what the chosen one costs.
import ../outcome
import ../pipeline
import ../rules/pairs { Side, distance }
import ../rules/review
import ../rules/rounding { Rounding }
import ../rules/tolerance { Tolerance, max_tolerance }
import ../session

pub view TolerancePanel() {
  <section class="card tolerance" class.is-stale={outcome.is_searching}>
    <Savings/>
    <div class="slider">
      <label for="tolerance">
        "Tolerance " <b>"± {outcome.tolerance.with_noun("unit", "units")}"</b>
      </label>
      <RuleCounts/>
      <input
        id="tolerance"
        aria-label="Tolerance"
        type="range"
        min="0"
        max={max_tolerance}
        value={outcome.tolerance}
        on.input={slide(value)}
        on.change={session.end(:step)}
      />
      <RoundTo/>
    </div>
    <Fidelity/>
  </section>
}

fn slide(tolerance: Tolerance) {
  session.change((edit it) => it.tolerance = tolerance, gesture: :sliding)
}

view RoundTo() {
  <label class="round-to">
    "Round to"
    <select value={outcome.rounding} on.change={session.change((edit it) => it.rounding = value)}>
      for choice in Rounding.all { <option value={choice.name}>{choice.label}</option> }
    </select>
  </label>
}

view Savings() {
  kerning = outcome.kerning
  exceptions = kerning.rules.count((scope, _) => kerning.is_exception(scope))
  classes = Side.all.sum(side => Set.of(kerning.classes(side).class_of.values()).size)

  <div class="savings">
    <p class="headline">
      "{outcome.wanted.size.with_noun("pair", "pairs")} → "
      <b>{kerning.rules.size.with_noun("rule", "rules")}</b>
    </p>
    <p class="muted">
      "{classes.with_noun("class", "classes")}, "
      "{(kerning.rules.size - exceptions).with_noun("adjustment", "adjustments")} and "
      {exceptions.with_noun("exception", "exceptions")}
    </p>
  </div>
}

// A bar for the number of rules at each tolerance, standing over that place on the slider.
view RuleCounts() {
  most = max(outcome.steps.first()?.rule_count else 0, 1)

  <div class="rule-counts" aria-hidden="true">
    for tolerance, step in outcome.steps key tolerance {
      <span
        class.chosen={tolerance == outcome.tolerance}
        style.height="{100 * step.rule_count / most}%"
        data-tip="± {tolerance}: {step.rule_count.with_noun("rule", "rules")}"
      ></span>
    }
  </div>
}

// These figures come from expanding the rules and comparing every pair.
view Fidelity() {
  moved = outcome.moved
  newly_kerned = moved.count(move => move.from == 0)
  unrounded = outcome.kerning.rules.count((_, value) => not outcome.rounding.is_round(value))
  approved = review.count_accepted(pipeline.fixes, pipeline.verdicts)

  <div class="fidelity" role="status">
    if moved.map(move => distance(move.from, move.to)).max() is some(furthest) {
      <p>
        <b>{moved.size.with_noun("pair moves", "pairs move")}</b>
        ", by at most {furthest.with_noun("unit", "units")}."
      </p>
    } else {
      <p><b>"Every pair comes back exactly."</b></p>
    }
    <p class="muted">
      if newly_kerned == 0 {
        "Pairs with no adjustment still have none."
      } else {
        "{newly_kerned.with_commas()} of them had no adjustment."
      }
    </p>
    if unrounded > 0 {
      <p class="unrounded">
        "{unrounded.with_noun("rule isn't", "rules aren't")} rounded, "
        "as that would move a pair beyond the tolerance."
      </p>
    }
    if approved > 0 {
      <p class="muted">
        "That's after your {approved.with_noun("approved change", "approved changes")}."
      </p>
    }
  </div>
}
