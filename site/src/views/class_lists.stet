// The classes on each side, with the designer's own first.
import fields
import icons { Icon }
import extra/data_table
import ../outcome
import ../pipeline
import ../rules/pairs { Side }
import ../rules/places { Places }
import ../rules/roster { roster }
import ../rules/writing { party_name }
import ./class_editor { EditClass, Member, Mine, NewClass }
import ./paste_classes { PasteClasses }

pub view ClassLists() {
  <PasteClasses/>
  <div class="columns class-lists">
    for side in Side.all { <ClassList side={side}/> }
  </div>
}

data ClassRow { name: Text, letters: List<Text>, size: Int, is_own: Bool, exceptions: Int }
ClassRow is fields.Fields

view ClassList(side: Side) {
  var is_making = false
  var edited: Text? = none
  live places = pipeline.places(side)
  live classes = roster(outcome.kerning, side, @places)
  live in_editor = @classes.first_where(it => it.class.name == @edited)
  live rows = @classes.map(it => ClassRow {
    name: it.class.name,
    letters: it.class.letters,
    size: it.class.letters.size,
    is_own: it.is_own,
    exceptions: it.exceptions,
  })

  live columns = [
    data_table.column("name", "Class", width: 140, cell_class: "wrap"),
    data_table.column("members", "Letters", cell_class: "wrap", has_data: false),
    data_table.column("size", "Size", width: 64),
  ]
  live table = data_table.table(@rows, row => row.name, @columns, is_paged: false)

  // The button that opened the editor may have gone, with its class or with its old name.
  action close_editor() {
    restart if running

    name = @edited.take() else return
    await next_draw()
    Window.focus("classes-{side.name}")
    Window.focus_match(`[aria-label="Edit ` + party_name(side, :class(name)) + `"]`, 0)
  }

  // Regrouping or another tab may take the class away, and the editor mustn't come back with it.
  task close_if_gone {
    run while @edited is not none and @in_editor is none
    close_editor()
  }

  <section id="classes-{side.name}" class="stack class-list" data-side={side} tabindex="-1">
    <div class="row">
      <h3>"On the {side.name} of a pair"</h3>
      <button
        class="small end"
        aria-label="New class on the {side.name}"
        on.click={@is_making = true}
      >
        <Icon name={icons.plus}/>"New class"
      </button>
    </div>
    <LeftOut side={side} places={@places}/>
    <data_table.Table
      table={@table}
      label="Classes on the {side.name}"
      empty="No two letters behave alike on this side."
      cards={false}
      style.max-height="50rem"
    >
      view cell(row, field) {
        match field {
          "name" => <Title row={row} side={side} on.edit={@edited = row.name}/>
          "members" => <span class="inventory">
            for letter in row.letters {
              <Member letter={letter} is_waiting={@places.waiting.has(letter)}/>
            }
          </span>
          else => "{@table.cell_text(row, field)}"
        }
      }
    </data_table.Table>
    if @in_editor is some(listed) {
      <EditClass side={side} listed={listed} on.rename={@edited = value} on.close={close_editor()}/>
    }
    if @is_making { <NewClass side={side} on.close={@is_making = false}/> }
  </section>
}

view Title(row: ClassRow, side: Side, on.edit) {
  name = party_name(side, :class(row.name))

  <button class="plain edit-class" aria-label="Edit {name}" data-tip="Edit" on.click={on.edit()}>
    <code>{name}</code><Icon name={icons.pencil}/>
  </button>
  if row.is_own {
    <small class="own"><Mine exceptions={row.exceptions}/></small>
  }
}

view LeftOut(side: Side, places: Places) {
  letters = places.letters_in(:left_out)

  if letters.is_empty() { return }

  <div class="row left-out">
    <h4>"Left out"</h4>
    for letter in letters {
      <button
        class="small"
        aria-label="Release {letter} on the {side.name}"
        on.click={_ = pipeline.edit_classes(side, :release_letter(letter))}
      >
        <span class="inventory">
          <Member letter={letter} is_waiting={places.waiting.has(letter)}/>
        </span>
        "Release"
      </button>
    }
  </div>
}
