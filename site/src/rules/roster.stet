// The classes on one side as the page lists them, with what the exports leave out of hers.
import ./classes { Class }
import ./kerning { Kerning }
import ./pairs { Side }
import ./places { Places }

// `exceptions` counts those that name one of its letters on this side.
pub data ListedClass { class: Class, is_own: Bool, exceptions: Int }

// Her classes come first, and have their waiting letters.
pub fn roster(kerning: Kerning, side: Side, places: Places) -> List<ListedClass> {
  classes = kerning.classes(side)
  var exceptions = Map<Text, Int>()
  for scope, _ in kerning.rules {
    party = if side == :left { scope.left } else { scope.right }
    if party is :letter(letter) and classes.class_of.get(letter) is some(name) {
      exceptions.increment(name)
    }
  }

  names = places.names()
  own = names.map(name => Class { name, letters: places.letters_in(:class(name)) })
  (own + classes.list().filter(class => not names.has(class.name))).map(class => ListedClass {
    class,
    is_own: names.has(class.name),
    exceptions: exceptions.get(class.name) else 0,
  })
}
