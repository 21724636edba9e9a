// Reads the kerning classes in a feature file or a groups.plist, and passes over all else. As with
// the list, a class that can't be read is never guessed at.
import scan { Scanner }
import ./own_classes { Refusal }
import ./pairs { Side }

// A class as it's written. `title` is its name with the file's prefix.
pub data Written { side: Side, name: Text, title: Text, spellings: List<Text> = [] }

pub fn read_classes(file: Str) -> List<Written> fails Refusal {
  text = file.replace("\u{feff}", "").replace("\u{a0}", " ").replace("\r", "\n")
  if text.trim().starts_with("<") { read_groups(text) } else { read_features(text) }
}

fn headed(title: Str, left_prefix: Str, right_prefix: Str) -> Written? {
  if title.strip_prefix(left_prefix) is some(name) { return Written { side: :left, name, title } }
  Written { side: :right, name: try title.strip_prefix(right_prefix), title }
}

pub fn Written.unreadable(self, why: Str) -> Refusal {
  Refusal { reason: "{@title} can't be read. {why}" }
}

// Feature files

const word_ends = ascii_set(" \t\n#=[];\{}\"")

fn read_features(text: Str) -> List<Written> fails Refusal {
  var found = List<Written>(), input = scan.new(text, scan.Comments { line: "#" })
  var starts_statement = true
  while input.skip_to_token() is not none {
    word = next_token(edit input)
    if headed(word, "@L_", "@R_") is some(class) {
      // Anywhere else it's only being used, as in an adjustment.
      if input.eat_token("=") {
        found.push(Written { ..class, spellings: bracketed(edit input, class) })
      } else if starts_statement {
        fail class.unreadable("Its name has to be one word, followed by =.")
      }
    } else if word == "\"" and input.rest.cut('\n').0.has('"') {
      _ = input.eat_until('"')
      _ = input.eat("\"")
    }

    starts_statement = word is ";" | "\{" | "}"
  }

  found
}

// A word, or else one mark of punctuation. It's empty only at the end.
fn next_token(edit input: Scanner) -> Text {
  first = input.skip_to_token() else return ""
  word = input.eat_until_one_of(word_ends)
  if not word.is_empty() { return word }
  mark = "{Char(first)}"
  _ = input.eat(mark)
  mark
}

// Reads a class's letters, and leaves the semicolon after them.
fn bracketed(edit input: Scanner, class: Written) -> List<Text> fails Refusal {
  shape = "Its letters go between [ and ], with a ; after."
  if not input.eat_token("[") { fail class.unreadable(shape) }

  var spellings = List<Text>()
  while not input.eat_token("]") {
    word = next_token(edit input)
    if word is "" | "[" | ";" | "=" { fail class.unreadable(shape) }
    if word == "-" {
      fail class.unreadable("Ranges aren't read. For the glyph, write hyphen.")
    }

    spellings.push(word)
  }

  if input.skip_to_token() != ';' { fail class.unreadable(shape) }
  spellings
}

// Property lists

fn read_groups(text: Str) -> List<Written> fails Refusal {
  var found = List<Written>(), input = scan.new(text, scan.Comments { open: "<!--", close: "-->" })
  while input.skip_to_token() is not none {
    if next_tag(edit input) != "key" {
      _ = input.eat_until('<')
      continue
    }

    class = headed(input.eat_until('<').trim(), "public.kern1.", "public.kern2.") else continue
    spellings = array_after_key(edit input)
      else fail class.unreadable("A group has to be an array of strings, as in a groups.plist.")
    found.push(Written { ..class, spellings })
  }

  found
}

// What's between the angle brackets, if a tag comes next.
fn next_tag(edit input: Scanner) -> Text? {
  if not input.eat_token("<") { return none }
  tag = input.eat_until('>').words().list().join("")
  if input.eat(">") { tag } else { none }
}

fn array_after_key(edit input: Scanner) -> List<Text>? {
  if next_tag(edit input) != "/key" { return none }
  opening = next_tag(edit input)
  if opening == "array/" { return List<Text>() }
  if opening != "array" { return none }

  var strings = List<Text>()
  loop {
    tag = next_tag(edit input)
    if tag == "/array" { return strings }
    if tag != "string" { return none }
    strings.push(unescaped(input.eat_until('<').trim()))
    if next_tag(edit input) != "/string" { return none }
  }
}

fn unescaped(text: Str) -> Text {
  text.replace("&lt;", "<").replace("&gt;", ">").replace("&amp;", "&")
}
