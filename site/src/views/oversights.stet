// The fourth stage, where the likely oversights are accepted or rejected.
import ../pipeline
import ../rules/coverage { Coverage }
import ../rules/review
import ../session
import ./oversight_card { OversightCard }
import ./wording { first_few }

const cards_at_a_time = 30

pub view OversightsStage() {
  var shown = cards_at_a_time
  (found, unchecked) = (pipeline.oversights, pipeline.unknown_names.size)

  <div class="with-aside aside-first">
    <section class="stack">
      <hgroup>
        <h2>"Accents that got left behind"</h2>
        <p>
          "Each accented letter is compared with its plain one. Accept an oversight whole, or click just the pairs that you want."
        </p>
      </hgroup>
      if unchecked > 0 {
        <p class="card unchecked">
          "{unchecked.with_noun("name wasn't", "names weren't")} checked, since the page doesn't know which letter such a name stands for."
        </p>
      }
      <WithoutPlain/>
      if found.is_empty() {
        <p class="empty">"Nothing looks forgotten or inconsistent."</p>
      }
      for oversight in found[..min(found.size, @shown)] { <OversightCard oversight={oversight}/> }
      if found.size > @shown {
        <button on.click={@shown += cards_at_a_time}>
          "Show more ({found.size - @shown} left)"
        </button>
      }
    </section>
    <aside class="stack sticky">
      <Progress/>
      <CoverageCard/>
    </aside>
  </div>
}

view WithoutPlain() {
  live letters = pipeline.alphabet.without_plain(pipeline.naming.entries.map(entry => entry.pair))

  if @letters.is_empty() { return }

  count = @letters.size.with_noun("accented letter wasn't", "accented letters weren't")

  <p class="card without-plain">
    "{count} checked: {first_few(@letters)}. The plain letter isn't in your list, or has a name that the page doesn't know."
  </p>
}

view Progress() {
  (total, open) = (pipeline.oversights.size, pipeline.open_oversights)
  likely = open.count(it => it.subject.suspicion.is_likely)
  changed = review.count_accepted(pipeline.fixes, pipeline.verdicts)

  if total == 0 { return }

  <section class="card stack progress">
    <h3>"{total - open.size} of {total} reviewed"</h3>
    <progress aria-label="Reviewed" max={total} value={total - open.size}></progress>
    <p role="status">"You've approved changes to {changed.with_noun("pair", "pairs")}."</p>
    <button
      class="primary"
      disabled={likely == 0}
      on.click={pipeline.change_verdicts(
        (edit it) => review.accept_likely(edit it, pipeline.oversights)
      )}
    >
      if likely == 0 {
        "No likely ones are left"
      } else {
        "Accept {likely.with_noun("likely oversight", "likely oversights")}"
      }
    </button>
    <p class="muted">
      "That leaves alone any that may be deliberate, any where the plain pair may be the slip, any that depend on an undecided pair, and any that you've rejected."
    </p>
  </section>
}

view CoverageCard() {
  <section class="card stack">
    <label>
      "Accented letters in my font"
      <select
        value={session.project.coverage}
        on.change={session.change((edit it) => it.coverage = value)}
      >
        for coverage in Coverage.all { <option value={coverage.name}>{coverage.label}</option> }
      </select>
    </label>
    <p class="muted">
      "A letter that was never kerned at all isn't in your list. Choose a character set to look for those too."
    </p>
  </section>
}
