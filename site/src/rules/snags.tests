import ./helpers { Step, example_merge, id_of, section_of, take_step, titles_of }

test "a gap waits on an open pair, until that's turned down" {
  var merge = example_merge()
  [Snag { remedy: :settle(pending), .. }] = snags(merge) else panic("expected one pending gap")
  expect titles_of(pending) == ["Finding your way around"]

  merge.choose(pending[0].id, :neither)
  expect snags(merge).map(snag => snag.remedy) == [Remedy.bring_back(pending)]
}

test "a section that's been moved too early only needs moving back" {
  var merge = example_merge()
  merge.settle_rest(:left)
  merge.move(id_of(merge, "Loops"), id_of(merge, "Wildcards"))
  expect snags(merge).map(snag => (snag.need_key, snag.remedy))
    == [(Text("wildcards"), Remedy.reorder)]
}

test "a need that neither version provides calls for a rewrite" {
  var merge = example_merge(), changed = merge.version(:left)
  changed.sections[2].add_needs(["ssh"])
  merge.revise(:left, changed)
  merge.settle_rest(:left)
  expect snags(merge).map(snag => (snag.need_key, snag.remedy)) == [(Text("ssh"), Remedy.rewrite)]
}

test "a gap isn't just waiting if one of the sections that would close it was turned down" {
  var merge = example_merge()
  owls = id_of(merge, "Spot the owls")
  merge.choose(id_of(merge, "Finding your way around"), :neither)
  merge.rewrite(id_of(merge, "Wrap-up"), section_of("Wrap-up", 10, needs: "owls.txt"))
  some(Snag { remedy: :bring_back(brought), .. }) =
    snags(merge).last() else panic("expected a section to bring back")
  expect titles_of(brought)
    == ["Navigating the file system", "Searching with grep", "Spot the owls"]
  expect merge.is_open(owls)
}

test "the reason that's given for a gap is true of the very thing that's needed" (
  steps: List<Step>,
) {
  var merge = example_merge()
  for step in steps.first_items(12) { take_step(edit merge, step) }

  for snag in snags(merge) {
    providers = merge.pairs.flat_map(row => row.options()).filter(entry => {
      entry != snag.entry and entry.section.provides.has(snag.need_key)
    })

    is_in_lesson = providers.any(entry => merge.is_chosen(entry.id))
    is_open = providers.any(entry => merge.is_open(entry.id))
    var supplied = copy merge
    supplied.supply(snag.entry.id)
    expect (snag.cause == :missing) == supplied.unmet_needs().has((snag.entry.id, snag.need_key))
    expect match snag.cause {
      :too_late => is_in_lesson
      :still_open => is_open and not is_in_lesson
      :left_out => not providers.is_empty() and not is_open and not is_in_lesson
      :missing => true
    }
  }
}
