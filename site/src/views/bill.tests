import test_tabs { css, role, wait }
import ../helpers { circus_of, open_circus, saved_in, springy, text_of }
import ../rules/genes { Genome }

with test_tabs

test "the bill is empty until there are records, and then has each flea once" {
  tab = open_circus(circus_of([springy]))
  expect tab.count(css(".bill li")) == 0 and tab.has_text(css(".bill"), "hasn't seen enough")
  expect tab.is_disabled("Ready the cast 0p")
  tab.click("Rehearse everyone")

  // The plain fleas jump 10.2 cm and stay on their feet, and the youngest three are taken.
  expect text_of(tab, ".bill strong") == "The Matchbox Parade | Ring the Bell"
  expect text_of(tab, ".bill .fee") == "24p premiere | 40p premiere"
  expect tab.texts(css(".player")).sorted()
    == ["Ivy hungry", "Nero hungry", "Pip hungry", "Tilly hungry"]
}

test "readying the cast feeds just the players, for what it says" {
  tab = open_circus(circus_of([springy]))
  tab.click("Rehearse everyone")
  tab.click("Ready the cast 4p")
  expect text_of(tab, "#purse") == "36p"
    and tab.texts(css(".player small")) == List.filled(4, "ready")
  expect saved_in(tab).fleas.count(flea => flea.energy == 5) == 4
}

test "a short purse readies the best act first" {
  tab = open_circus(circus_of([springy], purse: 1))
  tab.click("Rehearse everyone")
  tab.click(css("#ready"))
  expect text_of(tab, ".player:not(.off-cue)") == "Pip ready"
    and tab.is_disabled("Ready the cast 3p")
}

test "a purse that would feed only some of an act's players isn't spent on them" {
  tab = open_circus(circus_of([springy], purse: 3))
  tab.click("Rehearse everyone")
  tab.click(css("#ready"))
  expect text_of(tab, "#purse") == "2p" and tab.is_disabled("Ready the cast 3p")
}

test "a flea that did its stunt only when tired is exercised, for nothing" {
  // A plain flea turns 233° on four drops and 218° on three, where it first lands on its back.
  tab = open_circus(circus_of([Genome {}]))
  for _ in 0..5 { tab.click("Rehearse") }
  tab.click("Feed everyone 5p")
  expect text_of(tab, ".bill strong") == "The Pratfall"
    and text_of(tab, ".player") == "Pip too lively"
  tab.click("Ready the cast 0p")
  expect text_of(tab, ".player") == "Pip ready" and saved_in(tab).fleas[0].energy == 3
  tab.click("Pip ready")
  expect tab.has_text(css(".caption"), "Pip on 3 drops")
}

test "a player's tip gives the energy that it did its stunt on, and what it has now" {
  tab = open_circus(circus_of([springy]))
  for _ in 0..2 { tab.click("Rehearse") }
  tab.hover(css(".player"))
  wait(1s)
  expect tab.texts(role(:tooltip)) == ["Pip did this on 5 drops, and has 3 now"]
}
