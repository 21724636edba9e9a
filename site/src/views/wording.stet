// Wording that several stages share.

const max_named = 5

pub fn first_few(items: [Text]) -> Text {
  if items.size <= max_named { return items.join(", ") }
  "{items[..max_named].join(", ")} and {items.size - max_named} more"
}

expect first_few(["a", "b", "c", "d", "e"]) == "a, b, c, d, e"
expect first_few(["a", "b", "c", "d", "e", "f"]) == "a, b, c, d, e and 1 more"
