import ../helpers { circus_of }

test "a rare flea opens its act by rehearsing, and not by being born" {
  var circus = circus_of([genes.Genome {}.with_copies(:amber, 1)])
  expect Act.all.count(act => circus.is_open(act)) == 7 and not circus.is_open(:moon)
  _ = circus.rehearse([0])
  expect Act.all.count(act => circus.is_open(act)) == 8 and circus.is_open(:moon)
}

test "each rare gene opens just its own act, which stays open when its last flea has retired" {
  (gene, act) = each(
    (genes.Gene.amber, Act.moon),
    (genes.Gene.pillbug, Act.wheels),
    (genes.Gene.velvet, Act.pinhead),
    (genes.Gene.comet, Act.channel),
  )
  var circus = circus_of([genes.Genome {}.with_copies(gene, 1)], purse: 1000)
  shut = Act.all.filter(it => not circus.is_open(it))
  _ = circus.rehearse([0])
  expect shut.filter(it => circus.is_open(it)) == [act]

  while circus.is_in_troupe(0) {
    _ = circus.hold_show()
    circus.breed(1, 2)
  }

  expect shut.filter(it => circus.is_open(it)) == [act]
}
