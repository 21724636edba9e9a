import ./helpers { pairs_of, rules_of }

const fix = Fix { pair: Pair { left: "Aacute", right: "V" }, from: -60, to: -80 }

fn outcome(listed: Units, fixes: [Fix], verdict: Verdict?) -> List<Text> {
  var verdicts = Verdicts()
  if verdict is some(given) { verdicts[fix] = given }
  rules_of(condense(pairs_of(["Aacute: V {listed}"]), fixes, verdicts, Kerning {}, 0).kerning)
}

test "only an accepted fix is applied" {
  expect outcome(-60, [fix], :accepted) == ["Aacute V -80"]
  expect outcome(-60, [fix], :rejected) == ["Aacute V -60"]
  expect outcome(-60, [fix], none) == ["Aacute V -60"]
}

test "an approval lapses when the pair has changed, or the fix is no longer suggested" {
  expect outcome(-50, [fix], :accepted) == ["Aacute V -50"]
  expect outcome(-60, [], :accepted) == ["Aacute V -60"]
  expect outcome(-60, [Fix { ..fix, to: -90 }], :accepted) == ["Aacute V -60"]
}
