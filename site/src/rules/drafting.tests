import ./helpers { Stroke, alphabet_of, classes_of, painted, pairs_of, rules_of }
import ./pairs { Pairs }
import ./tolerance { moves }

fn drafted(pairs: Pairs, tolerance: Tolerance) -> Kerning {
  left = classes_of(["A Aacute Agrave"])
  draft(Grid(pairs, alphabet_of(pairs)), left, classes_of(["V W Y Yacute"]), tolerance)
}

fn rules(rows: [Str], tolerance: Tolerance = 0) -> List<Text> {
  rules_of(drafted(pairs_of(rows), tolerance))
}

const block = "A Aacute Agrave: V W Y Yacute -80"

expect rules([block, "o: V W Y Yacute -20", "o: o 5"]) == ["@A @V -80", "o @V -20", "o o 5"]
expect rules([block, "Agrave: W 0"]) == ["@A @V -80", "Agrave W 0"]
expect rules([block, "Agrave: V W Y Yacute -50"]) == ["@A @V -80", "Agrave @V -50"]
expect rules([block, "A Aacute Agrave: W -70"]) == ["@A @V -80", "@A W -70"]
expect rules([block, "A Aacute Agrave: W -70"], tolerance: 5) == ["@A @V -75"]

test "a block that's mostly unadjusted has no rule of its own" {
  expect rules([block, "A Aacute: V W Y Yacute 0"]) == ["Agrave @V -80"]
}

test "a class goes when the tolerance takes away its last rule" {
  expect drafted(pairs_of(["A Aacute Agrave: V W Y Yacute -8"]), 8) == Kerning {}
}

test "a draft needs no further exceptions" (strokes: List<Stroke>, tolerance: Tolerance) {
  pairs = painted(strokes)
  expect moves(pairs, drafted(pairs, tolerance).expand(), beyond: tolerance) == []
}
