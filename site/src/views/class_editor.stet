// The dialogs in which the designer makes a class of her own, or changes one.
import widgets/dialog
import ../pipeline
import ../rules/pairs { Side }
import ./specimen { label }

pub view NewClass(side: Side, on.close) {
  var name = "", letters = ""
  var refusal: Text? = none

  fn make() {
    @refusal = pipeline.edit_classes(side, :make(@name.trim(), @letters))
    if @refusal is none { on.close() }
  }

  <dialog.Dialog class="class-editor" aria-label="New class" on.close={on.close()}>
    <form class="stack" on.submit={make()}>
      <h2>"A new class on the {side.name}"</h2>
      <label>
        "Name"
        <input aria-label="Name" placeholder="round" autocapitalize="none" spellcheck="false" value={edit @name}/>
      </label>
      <label>
        "Letters"
        <input aria-label="Letters" placeholder="D O Ó Q" autocapitalize="none" spellcheck="false" value={edit @letters}/>
        <small>"Spell them as you like, with spaces between."</small>
      </label>
      <Refused reason={@refusal}/>
      <footer>
        <button type="button" on.click={on.close()}>"Cancel"</button>
        <button class="primary">"Make the class"</button>
      </footer>
    </form>
  </dialog.Dialog>
}

view Refused(reason: Text?) {
  if reason is some(text) { <p class="alert danger refusal" role="alert">{text}</p> }
}

// A letter in a class, or one that's left out.
pub view Member(letter: Text, is_waiting: Bool) {
  if is_waiting {
    <span class="waiting">{letter} <small>" waiting"</small></span>
  } else {
    <span data-tip={letter}>{label(letter)}</span>
  }
}
