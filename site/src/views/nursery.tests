import test_tabs { BrowserTab, becomes_true, css, open_tab, wait }
import ../helpers { circus_of, open_circus, pick_parent, saved_in, springy, text_of }
import ../rules/genes { Genome }

with test_tabs

fn paired(purse: Int = 40) -> BrowserTab {
  tab = open_circus(circus_of([springy, Genome {}.with_copies(:tuck, 1)], purse: purse))
  pick_parent(tab, "Pip")
  pick_parent(tab, "Dot")
  tab
}

fn hatch(tab: BrowserTab) {
  tab.click(css("#breed"))
  wait(1s)
}

test "a second click on a flea picks it, a third parent replaces the second, and one can be unpicked" {
  tab = open_circus(circus_of([]))
  tab.click("Pip")
  expect tab.count(css(".parent.vacant")) == 2
  tab.click("Pip")
  tab.double_click("Dot")
  expect text_of(tab, ".parent strong") == "Pip | Dot" and tab.is_enabled(css("#breed"))
  tab.double_click("Otto")
  expect text_of(tab, ".parent strong") == "Pip | Otto"
  tab.click("Unpick Pip")
  expect text_of(tab, ".parent strong") == "Otto" and tab.is_disabled(css("#breed"))
}

test "a clutch is four children of the picked pair, even at a double click" {
  tab = paired()
  tab.double_click("Hatch 4 eggs 10p")
  expect text_of(tab, "#purse") == "30p" and tab.is_visible("16 of 24 beds")
  expect text_of(tab, ".caption") == "Welcome, Alba, Bingo, Coco and Dash"
  tab.click("Coco")
  expect text_of(tab, ".flea-card hgroup p") == "Generation 2, child of Pip and Dot"
  tab.click("Rehearse")
  tab.click("Try out 15 new")
  expect saved_in(tab).fleas.all(flea => flea.records.size == 1)
}

test "the forecast spans the pair's possible children, and warns of a pure line" {
  tab = open_circus(circus_of([Genome {}.with_copies(:tuck, 1).with_copies(:anchor, 1)]))
  pick_parent(tab, "Pip")
  pick_parent(tab, "Dot")

  // Anchor alone gives 230° and 103° of poise, and Tuck alone gives 314° and 80°.
  expect text_of(tab, ".forecast")
    == "Most children should make 0.63 to 0.87 turns, with 80° to 103° of poise."
  tab.click("Unpick Pip")
  pick_parent(tab, "Otto")
  expect tab.has_text(css(".forecast"), "much alike")
}

test "two carriers of a rare gene in a pure line aren't told that they have nothing to give" {
  // Each turns 2.60 times. A child with no Pillbug turns 780°, and one with two sticks a triple.
  carrier = Genome { counts: [2, 2, 0, 2, 2, 0, 2, 2, 0, 1, 0, 0] }
  tab = open_circus(circus_of([carrier, carrier]))
  pick_parent(tab, "Pip")
  pick_parent(tab, "Dot")
  expect text_of(tab, ".forecast")
    == "Most children should make 2.16 to 3.08 turns, with 39° to 46° of poise."
}

test "a cross of two pure lines is forecast, and isn't told to cross with another line" {
  tab = open_circus(circus_of([springy]))
  pick_parent(tab, "Pip")
  pick_parent(tab, "Dot")
  expect text_of(tab, ".forecast") == "Most children should make 1.12 turns, with 56° of poise."
}

test "the nursery says why it won't breed" {
  tab = paired(purse: 29)
  hatch(tab)
  expect tab.is_disabled("Hatch 4 eggs 20p") and tab.has_text(css(".terms"), "won't stretch")
  pick_parent(tab, "Alba")
  expect text_of(tab, ".terms") == "Alba hatched today, and can breed tomorrow."
}

test "a full circus says who will retire, and keeping a flea saves it" {
  tab = paired(purse: 200)
  for _ in 0..3 { hatch(tab) }
  expect text_of(tab, ".terms") == "The nursery is shut until tomorrow."
  expect tab.has_text(css(".stray"), "To make room, Fritz will retire.")
  tab.click("Unpick Pip")
  tab.click("Unpick Dot")
  expect tab.has_text(css(".stray"), "To make room, Pip will retire.")
  tab.click("Pip")
  tab.click("Keep")
  expect tab.has_text(css(".stray"), "To make room, Dot will retire.")
  tab.click("Hire one 90p")
  expect tab.texts(css(".roster .name"))[..2] == ["Pip", "Fritz"]
    and text_of(tab, "#purse") == "30p"
}

test "hiring a stray doesn't retire a flea that's picked as a parent" {
  tab = paired(purse: 200)
  for _ in 0..3 { hatch(tab) }
  tab.click("Hire one 90p")
  expect saved_in(tab).fleas.filter(flea => flea.is_retired).map(flea => flea.id) == [2]
  expect text_of(tab, ".parent strong") == "Pip | Dot"
}

test "no stray can be hired if only the parents could make room" {
  var circus = circus_of([], purse: 200)
  for _ in 0..3 { circus.breed(0, 1) }
  for id in 2..24 { circus.set_kept(id, true) }
  tab = open_circus(circus)
  pick_parent(tab, "Pip")
  expect tab.has_text(css(".stray"), "To make room, Dot will retire.")
  pick_parent(tab, "Dot")
  expect tab.is_disabled(css("#hire")) and tab.has_text(css(".stray"), "kept or picked as parents")
}

test "a stray spares the picked parents after a reload, and in another tab" {
  is_reloaded = each(true, false)
  tab = paired(purse: 200)
  for _ in 0..3 { hatch(tab) }
  if is_reloaded { tab.reload() }
  hirer = if is_reloaded { tab } else { open_tab("/") }
  hirer.set_frame_rate(4)
  hirer.click("Hire one 90p")
  wait(1s)
  expect saved_in(tab).fleas.filter(flea => flea.is_retired).map(flea => flea.id) == [2]
  expect text_of(tab, ".parent strong") == "Pip | Dot"
}

test "starting over in another tab doesn't leave the new circus's fleas picked" {
  tab = paired()
  other = open_tab("/")
  other.set_frame_rate(4)
  other.click("Start a new circus")
  other.click("Start afresh")
  wait(1s)
  expect tab.count(css(".parent.vacant")) == 2
}

test "a retired flea can still be looked at, but the page doesn't open on one" {
  tab = paired(purse: 200)
  for _ in 0..3 { hatch(tab) }
  tab.click("Unpick Pip")
  tab.click("Hire one 90p")
  tab.reload()
  expect text_of(tab, ".flea-card h2") == "Dot"
  tab.click("Alba")
  tab.click("Family tree")
  tab.click(css(".forebear", text: "Pip"))
  expect tab.is_visible("Retired") and tab.count(css(".flea-card button")) == 0
}

test "a stray's first rehearsal announces its act, and its second doesn't" {
  tab = open_circus(circus_of([], purse: 90))
  tab.click("Hire one 90p")
  expect tab.texts(css(".genes .rare")) == ["★ Amber"]
  tab.click("Rehearse")
  tab.click("Rehearse")
  expect tab.count(css(".toast")) == 1
  expect tab.has_text(css(".toast"), "A rare Amber flea opens a new act: Over the Moon!")
}
