// The result in full: the classes, their adjustments, the exceptions and the pairs that moved.
import fields
import extra/data_table
import widgets/tabs
import ../outcome
import ../pipeline
import ../rules/kerning { Scope }
import ../rules/pairs { Pair, Units, distance }
import ../rules/writing { party_name, scopes_of }
import ./class_lists { ClassLists }
import ./specimen { Specimen, label, pair_label, signed }

table Listing | title: Str {
  classes     | "Classes"
  adjustments | "Adjustments"
  exceptions  | "Exceptions"
  moved       | "Moved pairs"
}

pub view Listings() {
  var shown = Listing.classes

  <section class="stack listings">
    <tabs.Tabs
      id="listings"
      aria-label="The result"
      items={Listing.all}
      selected={@shown}
      on.select={@shown = value}
    >
      view label(item) { {item.title} }
    </tabs.Tabs>
    <tabs.Panel id="listings" class="stack">
      match @shown {
        :classes => <ClassLists/>
        :adjustments => <Rules are_exceptions={false}/>
        :exceptions => <Rules are_exceptions={true}/>
        :moved => <MovedPairs/>
      }
    </tabs.Panel>
  </section>
}

// `letters` has all that the rule covers, so that a search for Á finds the rules of A's class.
data RuleRow {
  sample: Pair,
  left: Text,
  right: Text,
  letters: Text,
  value: Units,
  class_value: Units,
  pairs: Int,
}

RuleRow is fields.Fields

fn rule_row(scope: Scope) -> RuleRow {
  kerning = outcome.kerning
  (lefts, rights) = (kerning.left.members(scope.left), kerning.right.members(scope.right))
  RuleRow {
    sample: Pair { left: lefts[0], right: rights[0] },
    left: party_name(:left, scope.left),
    right: party_name(:right, scope.right),
    letters: (lefts + rights).map(letter => "{letter} {label(letter)}").join(" "),
    value: kerning.rules[scope],
    class_value: kerning.class_value(scope),
    pairs: lefts.size * rights.size,
  }
}

view Rules(are_exceptions: Bool) {
  live rows = scopes_of(outcome.kerning, pipeline.alphabet)
    .filter(scope => outcome.kerning.is_exception(scope) == are_exceptions)
    .map(scope => rule_row(scope))
  live columns = [
    data_table.column("specimen", "Looks like", has_data: false),
    data_table.column("left", "Left", also_shows: ["letters"]),
    data_table.column("right", "Right"),
    data_table.column("value", "Adjustment"),
    data_table.column("class_value", "Instead of"),
    data_table.column("pairs", "Pairs covered"),
  ].filter(column => are_exceptions or column.field != "class_value")
  live table = data_table.table(@rows, row => "{row.left} {row.right}", @columns)

  <data_table.DataTable table={@table} label="Rules" empty="There are none.">
    view cell(row, field) {
      match field {
        "specimen" => <Specimen pair={row.sample} value={row.value}/>
        "value" => <b>{signed(row.value)}</b>
        "class_value" => "{signed(row.class_value)}"
        else => "{@table.cell_text(row, field)}"
      }
    }
  </data_table.DataTable>
}

data MoveRow { pair: Pair, letters: Text, from: Units, to: Units, by: Int }
MoveRow is fields.Fields

view MovedPairs() {
  live rows = outcome.moved.map(move => MoveRow {
    pair: move.pair,
    letters: pair_label(move.pair),
    from: move.from,
    to: move.to,
    by: distance(move.from, move.to),
  })

  live columns = [
    data_table.column("specimen", "Looks like", has_data: false),
    data_table.column("pair.left", "Left", also_shows: ["letters"]),
    data_table.column("pair.right", "Right"),
    data_table.column("from", "Was"),
    data_table.column("to", "Becomes"),
    data_table.column("by", "Moves by"),
  ]
  live table = data_table.table(
    @rows,
    row => "{row.pair.left} {row.pair.right}",
    @columns,
    default_sort: "-by",
  )

  <data_table.DataTable table={@table} label="Moved pairs" empty="No pair moves at this tolerance.">
    view cell(row, field) {
      match field {
        "specimen" => <Specimen pair={row.pair} value={row.to}/>
        "from" => "{signed(row.from)}"
        "to" => <b>{signed(row.to)}</b>
        else => "{@table.cell_text(row, field)}"
      }
    }
  </data_table.DataTable>
}
