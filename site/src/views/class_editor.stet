// The dialogs in which the designer makes a class of her own, or changes one.
import widgets/combobox { MultiSelect, Option }
import widgets/dialog
import ../pipeline
import ../rules/own_classes { Edit }
import ../rules/pairs { Side }
import ../rules/roster { ListedClass }
import ../rules/writing { party_name }
import ./specimen { label }

pub view NewClass(side: Side, on.close) {
  var name = "", letters = ""
  var refusal: Text? = none

  fn make() {
    @refusal = pipeline.edit_classes(side, :make(@name.trim(), @letters))
    if @refusal is none { on.close() }
  }

  <dialog.Dialog class="class-editor" aria-label="New class" on.close={on.close()}>
    <form class="stack" on.submit={make()}>
      <h2>"A new class on the {side.name}"</h2>
      <label>"Name" <NameField name={edit @name}/></label>
      <label>
        "Letters"
        <input
          aria-label="Letters"
          placeholder="D O Ó Q"
          autocapitalize="none"
          spellcheck="false"
          value={edit @letters}
        />
        <small>"Spell them as you like, with spaces between."</small>
      </label>
      <Refused reason={@refusal}/>
      <footer>
        <button type="button" on.click={on.close()}>"Cancel"</button>
        <button class="primary">"Make the class"</button>
      </footer>
    </form>
  </dialog.Dialog>
}

// Each edit takes effect at once. `on.rename` sends the name that the class has from then on.
pub view EditClass(side: Side, listed: ListedClass, on.rename: Text, on.close) {
  var name = listed.class.name, typed = ""
  var refusal: Text? = none

  fn apply(change: Edit) { @refusal = pipeline.edit_classes(side, change) }

  fn rename() {
    apply(:rename(listed.class, @name.trim()))
    if @refusal is none { on.rename(@name.trim()) }
  }

  // What was typed and not yet entered counts too.
  fn finish() {
    @refusal = none
    if not @typed.is_blank() { apply(:add(listed.class, @typed)) }
    if @refusal is none and @name.trim() != listed.class.name { rename() }
    if @refusal is none { on.close() }
  }

  fn keep() {
    if @typed.is_blank() and @name.trim() == listed.class.name { apply(:keep(listed.class)) }
    finish()
  }

  // Once it's gone, a found class may take its name, and that mustn't be edited in its place.
  fn remove(change: Edit) {
    apply(change)
    if not pipeline.places(side).names().has(listed.class.name) { on.close() }
  }

  <dialog.Dialog class="class-editor" aria-label="Edit class" on.close={on.close()}>
    <div class="stack">
      <hgroup>
        <h2>{party_name(side, :class(listed.class.name))}</h2>
        <p role="status">
          if listed.is_own {
            <Mine exceptions={listed.exceptions}/>
          } else {
            "The page found this class. Editing it makes it yours."
          }
        </p>
      </hgroup>
      <form class="row rename" on.submit={rename()}>
        <label>"Name" <NameField name={edit @name}/></label>
        <button>"Rename"</button>
      </form>
      <Letters
        side={side}
        letters={listed.class.letters}
        typed={edit @typed}
        on.add={apply(:add(listed.class, value))}
        on.take_out={remove(:take_out(listed.class, value))}
      />
      <Refused reason={@refusal}/>
      <footer class="row">
        if listed.is_own {
          <button on.click={remove(:release_class(listed.class.name))}>"Release the class"</button>
        } else {
          <button on.click={keep()}>"Keep as mine"</button>
        }
        <button class="primary end" on.click={finish()}>"Done"</button>
      </footer>
    </div>
  </dialog.Dialog>
}

view NameField(edit name: Text) {
  <input
    aria-label="Name"
    placeholder="round"
    autocapitalize="none"
    spellcheck="false"
    value={edit @name}
  />
}

// What's typed is offered whole as the one option. The field's own way of taking typed text would
// split it at commas and semicolons, which are letters here.
view Letters(side: Side, letters: [Text], edit typed: Text, on.add: Text, on.take_out: Text) {
  live waiting = pipeline.places(side).waiting
  live chosen = letters.map(letter => Option { value: letter, label: letter })

  // The space keeps it from being taken for one of the chosen.
  live options = if @typed.is_blank() {
    List<Option>()
  } else {
    [Option { value: " {@typed}", label: "Add {@typed}" }]
  }

  fn change(options: [Option]) {
    if options.first_where(it => not letters.has(it.value)) is some(added) {
      on.add(added.value)
    } else if letters.first_where(letter => options.all(it => it.value != letter)) is some(gone) {
      on.take_out(gone)
    }
  }

  <div class="stack members">
    <label for="class-letters">"Letters"</label>
    <MultiSelect
      id="class-letters"
      aria-label="Add letters"
      placeholder="Add letters"
      autocapitalize="none"
      spellcheck="false"
      chosen={@chosen}
      options={@options}
      on.search={@typed = value}
      on.change={change(value)}
    >
      view chip(option) {
        <span class="inventory">
          <Member letter={option.value} is_waiting={@waiting.has(option.value)}/>
        </span>
      }
    </MultiSelect>
    <small class="muted">
      "Type letters in any spelling, with spaces between, and press Enter. One that you take out has no class on this side until you release it."
    </small>
  </div>
}

pub view Mine(exceptions: Int) {
  <b class="mine">"Mine"</b>" · {exceptions.with_noun("exception", "exceptions")}"
}

pub view Refused(reason: Text?) {
  if reason is some(text) { <p class="alert danger refusal" role="alert">{text}</p> }
}

// A letter in a class, or one that's left out.
pub view Member(letter: Text, is_waiting: Bool) {
  if is_waiting {
    <span class="waiting">{letter} <small>" waiting"</small></span>
  } else {
    <span data-tip={letter}>{label(letter)}</span>
  }
}
