// The designer's own font, for the specimens. It's kept only until the page is closed.
import browser
import widgets/toasts

// The name of its file.
pub var loaded: Text? = none

var face: FontFace? = none

pub action load(file: File) {
  restart if running

  fresh = await read_face(file) else {
    toasts.show("{Files.name(file)} couldn't be read as a font.", kind: :error)
    return
  }

  if @face is some(earlier) { document.fonts.delete(earlier) }
  document.fonts.add(fresh)
  (@face, @loaded) = (fresh, Files.name(file))
}

// style.css asks for this family first, and falls back on a serif until there is one.
fn read_face(file: File) -> FontFace? {
  bytes = try await Files.read_bytes(file)
  await FontFace("Preview font", Uint8Array(bytes)).load() catch _ { none }
}
