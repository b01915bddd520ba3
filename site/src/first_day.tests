// The first day that README.md walks a newcomer through, which has to go as shown in any new game.
import test_tabs { becomes_true, css, wait }
import ./helpers { circus_of, ids_in_troupe, open_circus, text_of }
import ./rules/circus { Circus }
import ./rules/genes { Genome }

test "whichever founders are dealt, the first day leaves 14p for a show with no flop" (seed: u32) {
  var circus = Circus(seed)
  _ = circus.rehearse(ids_in_troupe(circus))
  circus.breed(0, 1)
  _ = circus.rehearse([12, 13, 14, 15])
  circus.feast()
  expect circus.purse == 14
  expect circus.hold_show().outcomes.all(outcome => outcome.came_off())
}

// When it's fed, its jump is good for no act.
const hopeless = Genome {}.with_copies(:coil, 2).with_copies(:brawn, 2).with_copies(:tuck, 2)

test "the first day goes on the page as it's shown, even if no flea is fit for an act"
    with test_tabs {
  set_time_limit(120s)
  (founders, has_acts) = each((Circus(7), true), (circus_of(List.filled(12, hopeless)), false))
  tab = open_circus(founders)
  expect text_of(tab, "#purse") == "40p"
  tab.click("Rehearse everyone")
  expect tab.count(css(".roster [aria-label='4 of 5 drops']")) == 12
  for name in ["Pip", "Pip", "Dot", "Dot"] { tab.click(name) }
  expect text_of(tab, ".parent strong") == "Pip | Dot"
  tab.click("Hatch 4 eggs 10p")
  wait(1s)
  expect text_of(tab, ".caption, #purse") == "30p | Welcome, Alba, Bingo, Coco and Dash"
  tab.click("Try out 4 new")
  tab.click("Feed everyone 16p")
  expect text_of(tab, "#purse") == "14p"

  tab.click("Start the show")
  expect becomes_true(30s, () => tab.is_visible("On to day 2"))
  expect text_of(tab, ".show header p") == if has_acts { "Bravo!" } else { "An empty ring" }
  expect text_of(tab, "#takings").ends_with(", with 10p from the gate")
  tab.click("On to day 2")
  for name in ["Alba", "Alba", "Dash", "Dash"] { tab.click(name) }
  expect tab.is_enabled("Hatch 4 eggs 10p")
}
