// Takes the designer's classes from a feature file or a groups.plist.
import icons { Icon }
import uploads
import widgets/dialog
import widgets/toasts
import ../pipeline
import ./class_editor { Refused }
import ./list { text_in }

pub view PasteClasses() {
  var is_open = false

  <div class="row">
    <p class="muted">"Edit a class to make it yours. Yours stay as they are when you slide."</p>
    <button class="small end" on.click={@is_open = true}>
      <Icon name={icons.clipboard_paste}/>"Paste classes"
    </button>
    if @is_open { <PasteDialog on.close={@is_open = false}/> }
  </div>
}

view PasteDialog(on.close) {
  var text = ""
  var refusal: Text? = none

  fn paste(file: Str) {
    count = pipeline.paste_classes(file) catch refused {
      @refusal = "Nothing was changed. {refused.reason}"
      return
    }

    toasts.show("Read {count.with_noun("class", "classes")}.")
    on.close()
  }

  action open_first(files: List<File>) {
    restart if running

    file = files.first() else return
    if await text_in(file) is some(contents) {
      paste(contents)
    } else {
      @refusal = "{Files.name(file)} isn't a feature file or a groups.plist in UTF-8 text."
    }
  }

  <dialog.Dialog class="class-editor" aria-label="Classes from a file" on.close={on.close()}>
    <form class="stack" on.submit={paste(@text)}>
      <hgroup>
        <h2>"Paste classes"</h2>
        <p>
          "Paste or open a feature file or a groups.plist, such as another weight's. Its classes replace all of yours, and your left-out letters. Adjustments are ignored."
        </p>
      </hgroup>
      <textarea
        aria-label="Classes to read"
        placeholder="@L_round = [D O Q];"
        autocapitalize="none"
        spellcheck="false"
        value={edit @text}
      ></textarea>
      <Refused reason={@refusal}/>
      <footer>
        <uploads.FileButton multiple={false} on.files={open_first(value)}>
          <Icon name={icons.folder_open}/>"Open a file"
        </uploads.FileButton>
        <button type="button" on.click={on.close()}>"Cancel"</button>
        <button class="primary">"Replace my classes"</button>
      </footer>
    </form>
  </dialog.Dialog>
}
