// Turns a file's classes into the designer's own, or refuses them all.
import ./class_file { Written, read_classes }
import ./own_classes { OwnClasses, Placement, Refusal, check_name }
import ./pairs { Side }
import ./reading { is_letter }
import ./repertoire { Repertoire }

pub data Pasted { left: OwnClasses, right: OwnClasses, class_count: Int }

pub fn pasted(file: Str, font: Repertoire) -> Pasted fails Refusal {
  classes = read_classes(file).filter(class => not class.spellings.is_empty())
  if classes.is_empty() {
    fail Refusal {
      reason: "This has no class with letters whose name starts with @L_, @R_, public.kern1. or public.kern2.",
    }
  }

  for class in classes { check(class, font) }

  spellings = classes.flat_map(class => class.spellings)
  to_save = font.to_save(spellings)
  glyph_for = Map.of_pairs(List.filled_by(spellings.size, at => (spellings[at], to_save[at])))
  Pasted {
    left: on_side(:left, classes, glyph_for, font),
    right: on_side(:right, classes, glyph_for, font),
    class_count: classes.size,
  }
}

fn check(class: Written, font: Repertoire) fails Refusal {
  check_name(class.name) catch refusal { fail class.unreadable(refusal.reason) }
  for word in class.spellings {
    if not is_letter(word) {
      fail class.unreadable("“{word}” isn't one letter or a glyph name.")
    }

    if is_range(word) and not font.has(word) {
      fail class.unreadable("“{word}” is a range. Write out its letters.")
    }
  }
}

// A glyph's name may have a hyphen too, but a range's ends differ in just one letter or in digits.
fn is_range(word: Str) -> Bool {
  (first, some(last)) = word.replace("\\", "").cut('-') else return false
  if first.is_empty() or first.size != last.size { return false }
  differing = List.filled_by(first.size, at => (first[at], last[at])).filter(it => it.0 != it.1)
  differing.size == 1 or differing.all(it => it.0.is_digit() and it.1.is_digit())
}

expect ["a-z", "A.sc-Z.sc", "\\a-\\f", "a.08-a.11"].all(word => is_range(word))
expect not ["-", "a-cy", "ka-cy", "f_i"].any(word => is_range(word))

fn on_side(
  side: Side,
  classes: [Written],
  glyph_for: Map<Text, Text>,
  font: Repertoire,
) -> OwnClasses fails Refusal {
  var own = OwnClasses {}, names = Set<Text>(), title_by_letter = Map<Text, Text>()
  for class in classes.filter(it => it.side == side) {
    if not names.add(class.name) { fail Refusal { reason: "{class.title} comes twice." } }
    for written in class.spellings {
      glyph = glyph_for[written]
      letter = font.present_name(glyph)
      earlier = title_by_letter.get_or_insert(letter, class.title)
      if earlier != class.title {
        fail Refusal { reason: "{letter} is in both {earlier} and {class.title}." }
      }

      own.placements.push(Placement { glyph, place: :class(class.name) })
    }
  }

  own
}
