// What the specimens need to know of the designer's font. Neither setting changes the result.
import icons { Icon }
import uploads
import ../preview_font
import ../rules/project { Em }
import ../session

pub view FontSettings() {
  <div class="row font-settings">
    <label>
      "Units per em"
      <input inputmode="numeric" value={session.project.units_per_em} on.change={set_em(value)}/>
    </label>
    <uploads.FileButton
      accept=".otf,.ttf,.woff,.woff2"
      multiple={false}
      on.files={if value.first() is some(file) { preview_font.load(file) }}
    >
      <Icon name={icons.type}/>{preview_font.loaded else "Preview in your font"}
    </uploads.FileButton>
  </div>
}

fn set_em(units: Em) { session.change((edit it) => it.units_per_em = units) }
