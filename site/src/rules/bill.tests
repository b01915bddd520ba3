import ../helpers { circus_of, springy }

test "the ringmaster wants new acts first, and then the best paid" {
  staged = [Act.triple, :bell].map(act => Premiere { act, day: 1, fleas: [] })
  circus = Circus { ..Circus(1), premieres: staged }
  expect circus.wanted_acts()
    == [:dynasty, :double, :teacup, :twins, :parade, :pratfall, :triple, :bell]
}

test "a kept flea and a stray are cast like any other" {
  var circus = circus_of([springy], purse: 90)
  circus.hire_stray()
  circus.set_kept(0, true)
  for _ in 0..5 { _ = circus.rehearse([0, 12]) }
  expect circus.cast().map(part => Int(part.flea)).sorted() == [0, 12]
}
