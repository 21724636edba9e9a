// One oversight: what seems wrong, how its pairs would change, and the buttons to decide it.
import icons { Icon }
import ../pipeline
import ../rules/approval { Fix, Verdict }
import ../rules/oversights { Oversight }
import ../rules/review { Standing }
import ./specimen { Glyph, Specimen, label, pair_label, signed }

const highlights_shown = 4

pub view OversightCard(oversight: Oversight) {
  var is_expanded = false
  live standing = review.standing(oversight, pipeline.verdicts)
  live fixes = if @is_expanded {
    oversight.fixes
  } else {
    review.highlights(oversight, pipeline.alphabet, highlights_shown)
  }

  // Pressing a verdict again takes it back.
  fn decide(verdict: Verdict, is_given: Bool) {
    pipeline.change_verdicts(
      (edit it) => review.decide(edit it, oversight, if is_given { none } else { verdict })
    )
  }

  subject = oversight.subject
  title = "{label(subject.letter)} on the {subject.side.name}"

  <article class="card oversight" data-standing={@standing}>
    <div class="specimen subject" data-tip={subject.letter}><Glyph name={subject.letter}/></div>
    <hgroup>
      <div class="row">
        <h3>{title}</h3>
        <span class="badge" class.danger={subject.suspicion.is_likely}>
          {subject.suspicion.label}
        </span>
      </div>
      <p>{explanation(oversight)}</p>
    </hgroup>
    <div class="row verdicts">
      <button
        class="accept"
        aria-label="Accept {title}: {subject.suspicion.label}"
        aria-pressed={@standing == :accepted}
        on.click={decide(:accepted, @standing == :accepted)}
      >
        <Icon name={icons.check}/>if @standing == :accepted { "Accepted" } else { "Accept" }
      </button>
      <button
        aria-label="Reject {title}: {subject.suspicion.label}"
        aria-pressed={@standing == :rejected}
        on.click={decide(:rejected, @standing == :rejected)}
      >
        <Icon name={icons.x}/>if @standing == :rejected { "Rejected" } else { "Reject" }
      </button>
    </div>
    <div class="tiles">
      for fix in @fixes key fix.pair {
        <FixTile
          fix={fix}
          on.toggle={pipeline.change_verdicts((edit it) => review.toggle(edit it, oversight, fix))}
        />
      }
      if oversight.fixes.size > highlights_shown {
        <button
          class="link"
          aria-expanded={@is_expanded}
          on.click={@is_expanded = not @is_expanded}
        >
          if @is_expanded { "Show fewer" } else { "Show all {oversight.fixes.size}" }
        </button>
      }
      <Tally oversight={oversight} standing={@standing}/>
    </div>
  </article>
}

view FixTile(fix: Fix, on.toggle) {
  <button
    class="plain tile fix"
    aria-label="Change {pair_label(fix.pair)} from {signed(fix.from)} to {signed(fix.to)}"
    data-tip="{fix.pair.left} {fix.pair.right}"
    aria-pressed={pipeline.verdicts.get(fix) == some(:accepted)}
    on.click={on.toggle()}
  >
    <Specimen pair={fix.pair} value={fix.from}/>
    <Specimen pair={fix.pair} value={fix.to}/>
    <small>{signed(fix.from)}</small>
    <b>"→ {signed(fix.to)}"</b>
  </button>
}

// Says so when the buttons alone don't show what was accepted.
view Tally(oversight: Oversight, standing: Standing) {
  accepted = review.count_accepted(oversight.fixes, pipeline.verdicts)

  if accepted > 0 and standing != :accepted {
    <span class="muted tally">"{accepted} of {oversight.fixes.size} accepted"</span>
  }
}

pub fn explanation(oversight: Oversight) -> Text {
  subject = oversight.subject
  (letter, plain) = (label(subject.letter), label(pipeline.alphabet.plain(subject.letter)))
  pairs = oversight.fixes.size.with_noun("pair", "pairs")
  doubt = "The plain pair may be the slip, since its value is no more common than one that matches it except for a minus sign or a zero."
  what = match subject.suspicion {
    :outnumbered => "In {pairs}, {letter} is outnumbered by accented pairs that match it except for a minus sign or a zero. The plain pair may be the slip."
    :disputed => "{letter} has {pairs} to check. {doubt}"
    :disputed_room => "{letter} has {pairs} that may leave room for its accent. {doubt}"
    :forgotten => "{letter} has no kerning on this side, so it lacks {pairs} that {plain} has."
    :reshaped => "{letter} lacks {pairs} that {plain} has, but its mark sticks out on this side and may collide."
    :gap => "{letter} is kerned on this side, but lacks {pairs} that {plain} has."
    :slip => "In {pairs}, {letter} matches {plain} except for a minus sign or a zero."
    :drift | :dependent => "{letter} is spaced differently from {plain} in {pairs}."
    :stray => "{letter} is adjusted in {pairs} where {plain} isn't. The plain pair may be the one that's missing."
    :deliberate => "{letter} differs from {plain} in {pairs}, perhaps to leave room for its accent."
  }

  source = oversight.depends_on else return what
  "{what} But {plain} is in question there too, so decide {pair_label(source)} first."
}
