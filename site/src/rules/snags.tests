import ./helpers { example_merge, id_of, titles_of }

test "a gap waits on an open pair, until that's turned down" {
  var merge = example_merge()
  [Snag { remedy: :settle(pending), .. }] = snags(merge) else panic("expected one pending gap")
  expect titles_of(pending) == ["Finding your way around"]

  merge.choose(pending[0].id, :neither)
  expect snags(merge).map(snag => snag.remedy) == [Remedy.bring_back(pending)]
}

test "a section that's been moved too early only needs moving back" {
  var merge = example_merge()
  merge.settle_rest(:left)
  merge.move(id_of(merge, "Loops"), id_of(merge, "Wildcards"))
  expect snags(merge).map(snag => (snag.name, snag.remedy)) == [(Text("wildcards"), Remedy.reorder)]
}

test "a need that neither version provides calls for a rewrite" {
  var merge = example_merge(), changed = merge.version(:left)
  changed.sections[2].needs.push("ssh")
  merge.revise(:left, changed)
  merge.settle_rest(:left)
  expect snags(merge).map(snag => (snag.name, snag.remedy)) == [(Text("ssh"), Remedy.rewrite)]
}
