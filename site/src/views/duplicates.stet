// The third stage, where a pair that's listed with different values is settled.
import fields
import extra/data_table
import ../pipeline
import ../rules/duplicates { Conflict, Policy }
import ../rules/pairs { value_in }
import ../session
import ./specimen { Specimen, pair_label, signed }

data Row { position: Int, letters: Text, names: Text, spread: Int }
Row is fields.Fields

fn row_of(position: Int, conflict: Conflict) -> Row {
  values = conflict.entries.map(entry => entry.value)
  Row {
    position,
    letters: pair_label(conflict.pair),
    names: "{conflict.pair.left} {conflict.pair.right}",
    spread: (values.max() else 0) - (values.min() else 0),
  }
}

pub view DuplicatesStage() {
  live rows = List.filled_by(pipeline.conflicts.size, at => row_of(at, pipeline.conflicts[at]))
  live columns = [
    data_table.column("names", "Pair", also_shows: ["letters"]),
    data_table.column("spread", "Spread"),
    data_table.column("values", "Value to keep", cell_class: "wrap", has_data: false),
  ]
  live table = data_table.table(@rows, row => row.names, @columns, default_sort: "-spread")

  <div class="with-aside">
    <section class="stack">
      <hgroup>
        <h2>"One value for each pair"</h2>
        <p>"These pairs are listed with different values. Click the one to keep."</p>
      </hgroup>
      <data_table.DataTable
        table={@table}
        label="Conflicts"
        empty="No pair is listed with two different values."
      >
        view cell(row, field) {
          match field {
            "values" => if pipeline.conflicts.get(row.position) is some(conflict) {
              <Choices conflict={conflict}/>
            }
            else => "{@table.cell_text(row, field)}"
          }
        }
      </data_table.DataTable>
    </section>
    <aside class="stack"><PolicyCard/></aside>
  </div>
}

view Choices(conflict: Conflict) {
  kept = value_in(pipeline.settled, conflict.pair)

  <div class="tiles">
    for value, entries in conflict.entries.group_by(entry => entry.value) {
      <button
        class="plain tile"
        aria-label="Keep {signed(value)} for {pair_label(conflict.pair)}"
        aria-pressed={value == kept}
        on.click={pipeline.choose(conflict.pair, value)}
      >
        <Specimen pair={conflict.pair} value={value}/>
        <b>{signed(value)}</b>
        <small>
          "line {entries[0].line}"
          if entries.size > 1 { " and {entries.size - 1} more" }
        </small>
      </button>
    }
  </div>
}

view PolicyCard() {
  extra_lines = pipeline.naming.entries.size - pipeline.settled.size

  <section class="card stack">
    <label>
      "Unless I choose, keep"
      <select
        value={session.project.policy}
        on.change={session.change((edit it) => it.policy = value)}
      >
        for policy in Policy.all { <option value={policy.name}>{policy.label}</option> }
      </select>
    </label>
    <button
      disabled={session.project.choices.is_empty()}
      on.click={session.change((edit it) => it.choices.clear())}
    >
      "Forget my choices"
    </button>
    <p class="muted">
      "{extra_lines.with_noun("line repeats", "lines repeat")} an earlier pair. Repeats that agree are merged without asking."
    </p>
  </section>
}
