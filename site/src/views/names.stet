// The second stage, which shows the spellings that were taken to mean the same letter.
import extra/data_table
import ../pipeline
import ../rules/glyph_list { Twins }
import ../session
import ./specimen { Glyph, label }

const max_letters_shown = 600

pub view NamesStage() {
  <div class="with-aside">
    <section class="stack">
      <hgroup>
        <h2>"One name for each letter"</h2>
        <p>
          "Each letter takes the glyph name that your list uses most. If two names are different glyphs in your font, keep them apart."
        </p>
      </hgroup>
      <TwinNotes/>
      <Variants/>
    </section>
    <aside class="stack"><Inventory/></aside>
  </div>
}

view TwinNotes() {
  for twins in Twins.all {
    variant = pipeline.naming.variants.first_where(it => it.twins == twins) else continue
    <p class="card twins">
      "Your list has both {twins.named} and {twins.coded}, which some fonts have as two glyphs. "
      if variant.is_apart {
        "They're kept apart. "
      } else {
        "You've joined them, so only {variant.name} is exported. "
      }
      <button class="link" on.click={keep_apart(twins.named, twins, not variant.is_apart)}>
        "{if variant.is_apart { "Join" } else { "Separate" }} {twins.named} and {twins.coded}"
      </button>
    </p>
  }
}

view Variants() {
  live columns = [
    data_table.column("letter", "Letter", has_data: false),
    data_table.column("spelling", "Written as"),
    data_table.column("name", "Read as"),
    data_table.column("uses", "Times"),
    data_table.column("is_apart", "Keep apart", searchable: false),
  ]
  live table =
    data_table.table(pipeline.naming.variants, it => it.spelling, @columns, default_sort: "name")

  <data_table.DataTable
    table={@table}
    label="Spellings"
    empty="Every letter is already spelled one way."
  >
    view cell(variant, field) {
      match field {
        "letter" => <span class="specimen"><Glyph name={variant.name}/></span>
        "name" => <code>{variant.read_as()}</code>
        "spelling" => <code>{variant.spelling}</code>
        "is_apart" => if variant.own_name is some(name) {
          <input
            type="checkbox"
            aria-label="Keep {variant.spelling} apart"
            checked={variant.is_apart}
            on.change={keep_apart(name, variant.twins, checked)}
          />
        }
        else => "{@table.cell_text(variant, field)}"
      }
    }
  </data_table.DataTable>
}

fn keep_apart(name: Str, twins: Twins?, is_apart: Bool) {
  session.change((edit it) => match twins {
    some(both) => if is_apart { it.joined.swap_remove(both) } else { it.joined.add(both) }
    none => if is_apart { it.kept_apart.add(name) } else { it.kept_apart.swap_remove(name) }
  })
}

view Inventory() {
  live names = pipeline.naming.names.sorted_by(name => pipeline.alphabet.rank(name))
  unknown = pipeline.unknown_names

  <section class="card stack">
    <h3>"Your letters"</h3>
    <p class="inventory">
      for name in @names[..min(@names.size, max_letters_shown)] {
        <span data-tip={name} class.accented={pipeline.alphabet.is_accented(name)}>
          {label(name)}
        </span>
      }
    </p>
    if @names.size > max_letters_shown {
      <p class="muted">"These are the first {max_letters_shown}."</p>
    }
    <p class="muted">"Those in red have accents, and will be compared with their plain letters."</p>
    if not unknown.is_empty() {
      <p class="muted">
        "{unknown.size.with_noun("name isn't", "names aren't")} known. Such a glyph is grouped like any other, but isn't checked for oversights."
      </p>
    }
  </section>
}
