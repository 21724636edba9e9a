// The classes on each side, with the designer's own first.
import fields
import icons { Icon }
import extra/data_table
import ../outcome
import ../pipeline
import ../rules/pairs { Side }
import ../rules/roster { roster }
import ../rules/writing { party_name }
import ./class_editor { Member, NewClass }

pub view ClassLists() {
  <div class="columns class-lists">
    for side in Side.all { <ClassList side={side}/> }
  </div>
}

data ClassRow { name: Text, letters: List<Text>, size: Int, is_own: Bool, exceptions: Int }
ClassRow is fields.Fields

view ClassList(side: Side) {
  var is_making = false
  live places = pipeline.places(side)
  live rows = roster(outcome.kerning, side, @places).map(it => ClassRow {
    name: it.class.name,
    letters: it.class.letters,
    size: it.class.letters.size,
    is_own: it.is_own,
    exceptions: it.exceptions,
  })

  live columns = [
    data_table.column("name", "Class", width: 140, cell_class: "wrap"),
    data_table.column("members", "Letters", cell_class: "wrap", has_data: false),
    data_table.column("size", "Size", width: 64),
  ]
  live table = data_table.table(@rows, row => row.name, @columns, is_paged: false)

  <section class="stack class-list" data-side={side}>
    <div class="row">
      <h3>"On the {side.name} of a pair"</h3>
      <button
        class="small end"
        aria-label="New class on the {side.name}"
        on.click={@is_making = true}
      >
        <Icon name={icons.plus}/>"New class"
      </button>
    </div>
    <data_table.Table
      table={@table}
      label="Classes on the {side.name}"
      empty="No two letters behave alike on this side."
      cards={false}
      style.max-height="50rem"
    >
      view cell(row, field) {
        match field {
          "name" => <Title row={row} side={side}/>
          "members" => <span class="inventory">
            for letter in row.letters {
              <Member letter={letter} is_waiting={@places.waiting.has(letter)}/>
            }
          </span>
          else => "{@table.cell_text(row, field)}"
        }
      }
    </data_table.Table>
    if @is_making { <NewClass side={side} on.close={@is_making = false}/> }
  </section>
}

view Title(row: ClassRow, side: Side) {
  <code>{party_name(side, :class(row.name))}</code>
  if row.is_own {
    <small class="own">
      <b>"Mine"</b>" · {row.exceptions.with_noun("exception", "exceptions")}"
    </small>
  }
}
