// One pair, followed from the list to the rule that decides it.
import text_search
import widgets/combobox
import ../outcome
import ../pipeline
import ../rules/approval { Verdict }
import ../rules/oversights { Oversight }
import ../rules/pairs { Pair, Side, value_in }
import ../rules/review
import ../rules/writing { party_name }
import ./oversight_card { explanation }
import ./specimen { Specimen, label, signed }

const max_options = 100

pub view Inspector(pair: Pair, lefts: [Text], rights: [Text], on.choose: Pair) {
  <section class="card stack inspector">
    <Specimen pair={pair} value={outcome.kerning.value(pair)}/>
    <div class="letters">
      <LetterChoice
        title="Left letter"
        name={pair.left}
        names={lefts}
        on.choose={on.choose(pair.with_letter(:left, value))}
      />
      <LetterChoice
        title="Right letter"
        name={pair.right}
        names={rights}
        on.choose={on.choose(pair.with_letter(:right, value))}
      />
    </div>
    <Facts pair={pair}/>
    if open_oversight(pair) is some(oversight) {
      // The pair is held, so that the next oversight doesn't slide under a second click.
      <Suggestion oversight={oversight} on.decide={on.choose(pair)}/>
    }
  </section>
}

view Suggestion(oversight: Oversight, on.decide) {
  fn decide(verdict: Verdict) {
    on.decide()
    pipeline.change_verdicts((edit it) => review.decide_rest(edit it, oversight, verdict))
  }

  open = oversight.fixes.count(fix => not pipeline.verdicts.has(fix))

  <div class="stack suggestion">
    <p><b>"{oversight.subject.suspicion.label}. "</b>{explanation(oversight)}</p>
    <div class="row">
      <button class="small" on.click={decide(:accepted)}>
        "Fix {open.with_noun("pair", "pairs")}"
      </button>
      <button class="small ghost" on.click={decide(:rejected)}>"Leave as is"</button>
    </div>
  </div>
}

// The oversight that has a fix for this pair, if that fix has no verdict yet.
fn open_oversight(pair: Pair) -> Oversight? {
  pipeline.open_oversights.first_where(
    it => it.fixes.any(fix => fix.pair == pair and not pipeline.verdicts.has(fix))
  )
}

view LetterChoice(title: Str, name: Text, names: [Text], on.choose: Text) {
  var typed: Text? = none
  live options = matching(names, @typed else "")

  <div>
    <combobox.Combobox
      aria-label={title}
      text={@typed else name}
      options={@options}
      mode={:auto_highlight}
      on.input={@typed = value}
      on.pick={
        @typed = none
        on.choose(value)
      }
      on.blur={@typed = none}
    >
      view row(option) {
        "{label(option)}\u{2003}" <small class="muted">{option}</small>
      }
    </combobox.Combobox>
  </div>
}

// The very letter that was typed comes first, and then the names that have it in them.
fn matching(names: [Text], typed: Str) -> List<Text> {
  exact = pipeline.alphabet.name_of(typed)
  var found = names.filter(name => name == exact)
    + names.filter(name => name != exact and text_search.contains(name, typed))
  found.truncate(max_options)
  found
}

view Facts(pair: Pair) {
  kerning = outcome.kerning
  wanted = value_in(outcome.wanted, pair)

  <dl class="facts">
    <dt>"In your list"</dt>
    <dd>
      if pipeline.settled.get(pair) is some(listed) { {signed(listed)} } else { "not there" }
    </dd>
    if wanted != value_in(pipeline.settled, pair) {
      <dt>"You approved"</dt><dd>{signed(wanted)}</dd>
    } else if open_oversight(pair)?.fixes.first_where(fix => fix.pair == pair) is some(fix) {
      <dt>"Suggested"</dt><dd>{signed(fix.to)}</dd>
    }
    <dt>"Result"</dt><dd><b>{signed(kerning.value(pair))}</b></dd>
    if kerning.deciding(pair) is some(scope) {
      <dt>
        if kerning.is_exception(scope) { "Exception" } else { "Adjustment" }
      </dt>
      <dd><code>"{party_name(:left, scope.left)} {party_name(:right, scope.right)}"</code></dd>
    }
    for side in Side.all {
      classes = kerning.classes(side)
      party = classes.party_of(pair.on(side))
      if party is :class(_) {
        <dt>
          {party_name(side, party)}
          if pipeline.places(side).of.has(pair.on(side)) { " " <b class="mine">"Mine"</b> }
        </dt>
        <dd class="inventory">{classes.members(party).map(letter => label(letter)).join(" ")}</dd>
      }
    }
  </dl>
}
