import json
import test_tabs { BrowserTab, becomes_true, css, open_tab, wait }
import ../helpers {
  circus_of, engaged, ids_retired, low_spinner, open_circus, pick_parent, saved_in, soloists,
  springy, text_of, town_single, tumbler, with_patrons,
}
import ../rules/circus { Circus }
import ../rules/genes { Genome }

with test_tabs

fn paired(purse: Int = 40) -> BrowserTab {
  tab = open_circus(circus_of([springy, Genome {}.with_copies(:tuck, 1)], purse: purse))
  pick_parent(tab, "Pip")
  pick_parent(tab, "Dot")
  tab
}

fn hatch(tab: BrowserTab) {
  tab.click(css("#breed"))
  wait(1s)
}

test "a second click on a flea picks it, a third parent replaces the second, and one can be unpicked" {
  tab = open_circus(circus_of([]))
  tab.click("Pip")
  expect tab.count(css(".parent.vacant")) == 2
  tab.click("Pip")
  tab.double_click("Dot")
  expect text_of(tab, ".parent strong") == "Pip | Dot" and tab.is_enabled(css("#breed"))
  tab.double_click("Otto")
  expect text_of(tab, ".parent strong") == "Pip | Otto"
  tab.click("Unpick Pip")
  expect text_of(tab, ".parent strong") == "Otto" and tab.is_disabled(css("#breed"))
}

test "a clutch is four children of the picked pair, even at a double click" {
  tab = paired()
  tab.double_click("Hatch 4 eggs 10p")
  expect text_of(tab, "#purse") == "30p" and tab.is_visible("16 of 24 beds")
  expect text_of(tab, ".caption") == "Welcome, Alba, Bingo, Coco and Dash"
  tab.click("Coco")
  expect text_of(tab, ".flea-card hgroup p") == "Generation 2, child of Pip and Dot"
  tab.click("Rehearse")
  tab.click("Try out 15 new")
  expect saved_in(tab).fleas.all(flea => flea.records.size == 1)
}

test "the forecast spans the pair's possible children, and warns of a pure line" {
  tab = open_circus(circus_of([Genome {}.with_copies(:tuck, 1).with_copies(:anchor, 1)]))
  pick_parent(tab, "Pip")
  pick_parent(tab, "Dot")

  // Anchor alone gives 230° and 103° of poise, and Tuck alone gives 314° and 80°.
  expect text_of(tab, ".forecast")
    == "Most children should make 0.63 to 0.87 turns, with 80° to 103° of poise."
  tab.click("Unpick Pip")
  pick_parent(tab, "Otto")
  expect tab.has_text(css(".forecast"), "much alike")
}

test "two carriers of a rare gene in a pure line aren't told that they have nothing to give" {
  // Each turns 2.60 times. A child with no Pillbug turns 780°, and one with two sticks a triple.
  carrier = Genome { counts: [2, 2, 0, 2, 2, 0, 2, 2, 0, 1, 0, 0] }
  tab = open_circus(circus_of([carrier, carrier]))
  pick_parent(tab, "Pip")
  pick_parent(tab, "Dot")
  expect text_of(tab, ".forecast")
    == "Most children should make 2.16 to 3.08 turns, with 39° to 46° of poise."
}

test "a cross of two pure lines is forecast, and isn't told to cross with another line" {
  tab = open_circus(circus_of([springy]))
  pick_parent(tab, "Pip")
  pick_parent(tab, "Dot")
  expect text_of(tab, ".forecast") == "Most children should make 1.12 turns, with 56° of poise."
}

test "the nursery says why it won't breed" {
  tab = paired(purse: 29)
  hatch(tab)
  expect tab.is_disabled("Hatch 4 eggs 20p") and tab.has_text(css(".terms"), "won't stretch")
  pick_parent(tab, "Alba")
  expect text_of(tab, ".terms") == "Alba hatched today, and can breed tomorrow."
}

test "a full circus says who will retire, and keeping a flea saves it" {
  tab = paired(purse: 200)
  for _ in 0..3 { hatch(tab) }
  expect text_of(tab, ".terms") == "The nursery is shut until tomorrow."
  expect tab.has_text(css(".stray"), "To make room, Fritz will retire.")
  tab.click("Unpick Pip")
  tab.click("Unpick Dot")
  expect tab.has_text(css(".stray"), "To make room, Pip will retire.")
  tab.click("Pip")
  tab.click("Keep")
  expect tab.has_text(css(".stray"), "To make room, Dot will retire.")
  tab.click("Hire one 90p")
  expect tab.texts(css(".roster .name"))[..2] == ["Pip", "Fritz"]
    and text_of(tab, "#purse") == "30p"
}

test "hiring a stray doesn't retire a flea that's picked as a parent" {
  tab = paired(purse: 200)
  for _ in 0..3 { hatch(tab) }
  tab.click("Hire one 90p")
  expect ids_retired(saved_in(tab)) == [2]
  expect text_of(tab, ".parent strong") == "Pip | Dot"
}

test "no stray can be hired if only the parents could make room" {
  var circus = circus_of([], purse: 200)
  for _ in 0..3 { circus.breed(0, 1) }
  for id in 2..24 { circus.set_kept(id, true) }
  tab = open_circus(circus)
  pick_parent(tab, "Pip")
  expect tab.has_text(css(".stray"), "To make room, Dot will retire.")
  pick_parent(tab, "Dot")
  expect tab.is_disabled(css("#hire")) and tab.has_text(css(".stray"), "kept or picked as parents")
}

test "with every bed kept, a short purse is the reason given first, though not beside the stray" {
  no_room = "There's room for 24 fleas, and too many are kept or picked as parents."
  strays = "The dog next door has strays, each with a rare gene."
  (purse, beside_clutch, beside_stray) = each(
    (9, Text("The purse won't stretch to it before tonight's show."), Text(strays)),
    (10, Text(no_room), Text(strays)),
    (90, Text(no_room), "{strays} {no_room}"),
  )
  var circus = circus_of(List.filled(24, Genome {}), purse: purse)
  for id in 0..24 { circus.set_kept(id, true) }
  for id in 0..2 { circus.set_parent(id, true) }
  tab = open_circus(circus)
  expect text_of(tab, ".terms") == beside_clutch and text_of(tab, ".stray .hint") == beside_stray
  expect tab.is_disabled(css("#breed")) and tab.is_disabled(css("#hire"))
}

test "a stray doesn't retire the picked parents after a reload, and in another tab" {
  is_reloaded = each(true, false)
  tab = paired(purse: 200)
  for _ in 0..3 { hatch(tab) }
  if is_reloaded { tab.reload() }
  hirer = if is_reloaded { tab } else { open_tab("/") }
  hirer.set_frame_rate(4)
  hirer.click("Hire one 90p")
  wait(1s)
  expect ids_retired(saved_in(tab)) == [2]
  expect text_of(tab, ".parent strong") == "Pip | Dot"
}

test "starting over in another tab doesn't leave the new circus's fleas picked" {
  tab = paired()
  other = open_tab("/")
  other.set_frame_rate(4)
  other.click("Start a new circus")
  other.click("Start afresh")
  wait(1s)
  expect tab.count(css(".parent.vacant")) == 2
}

test "a retired flea can still be looked at, but the page doesn't open on one" {
  tab = paired(purse: 200)
  for _ in 0..3 { hatch(tab) }
  tab.click("Unpick Pip")
  tab.click("Hire one 90p")
  tab.reload()
  expect text_of(tab, ".flea-card h2") == "Dot"
  tab.click("Alba")
  tab.click("Family tree")
  tab.click(css(".forebear", text: "Pip"))
  expect tab.is_visible("Retired") and tab.count(css(".flea-card button")) == 0
}

test "a stray's first rehearsal announces its act, and its second doesn't" {
  tab = open_circus(circus_of([], purse: 90))
  tab.click("Hire one 90p")
  expect tab.texts(css(".genes .rare")) == ["★ Amber"]
  tab.click("Rehearse")
  tab.click("Rehearse")
  expect tab.count(css(".toast")) == 1
  expect tab.has_text(css(".toast"), "A rare Amber flea opens a new act: Over the Moon!")
}

fn roster(tab: BrowserTab) -> Text { tab.texts(css(".roster .name")).join(" ") }

// Every bed is full, and Nero and Ivy are picked. Only Pip has done the town's single.
fn waiting_on_pip(is_signed: Bool) -> Circus {
  troupe = [tumbler] + List.filled(23, Genome {})
  var circus = engaged(troupe, 3, [], purse: 200)
  for id in [10, 11] { circus.set_parent(id, true) }
  if is_signed { return with_patrons(circus, 3, commissions: [town_single]) }
  with_patrons(circus, 3, letters: [town_single])
}

test "a clutch and a stray pass over the flea that a commission is waiting on" {
  tab = open_circus(waiting_on_pip(true))
  expect text_of(tab, ".bill li strong") == "The Matchbox Parade"
  expect text_of(tab, ".commission .hint") == "Only 1 of the 2 that it needs"
  expect text_of(tab, ".terms") == "To make room, Dot, Fritz, Zelda and Otto will retire."
  expect tab.has_text(css(".stray"), "To make room, Dot will retire.")
  hatch(tab)
  expect ids_retired(saved_in(tab)) == [1, 2, 3, 4]
  tab.click("Hire one 90p")
  expect ids_retired(saved_in(tab)) == [1, 2, 3, 4, 5]
  expect text_of(tab, ".commission .hint") == "Only 1 of the 2 that it needs"
}

test "a letter makes no flea needed until it's signed" {
  tab = open_circus(waiting_on_pip(false))
  expect text_of(tab, ".terms") == "To make room, Pip, Dot, Fritz and Zelda will retire."
  expect tab.has_text(css(".stray"), "To make room, Pip will retire.")
  tab.click("Sign with Mayor Tubbs")
  expect text_of(tab, ".terms") == "To make room, Dot, Fritz, Zelda and Otto will retire."
}

test "when the idle fleas run out, a commission's flea goes with the cast, oldest first" {
  var circus = waiting_on_pip(true)
  for id in 2..21 { circus.set_kept(id, true) }
  tab = open_circus(circus)
  expect text_of(tab, ".bill .player") == "Ludo hungry | Kiki hungry | Jinx hungry"
  expect tab.has_text(css(".stray"), "To make room, Dot will retire.")
  expect text_of(tab, ".terms") == "To make room, Dot, Pip, Jinx and Kiki will retire."
  hatch(tab)
  expect ids_retired(saved_in(tab)) == [0, 1, 21, 22]
}

fn retire_look_alikes(tab: BrowserTab, count: Int) {
  tab.click("Retire look-alikes {count}")
  tab.click("Retire")
}

test "retiring look-alikes names them and asks first, and frees their beds for nothing" {
  tab = open_circus(circus_of([]))
  tab.click("Retire look-alikes 9")
  expect tab.is_visible("Retire 9 look-alikes?")
  expect tab.is_visible(
    "Zelda, Otto, Mabel, Bruno, Olive, Gus, Tilly, Nero and Ivy will retire for good, and stay in the books."
  )
  tab.click("Not now")
  expect saved_in(tab) == circus_of([]) and tab.is_visible("12 of 24 beds")

  retire_look_alikes(tab, 9)
  for _ in 0..2 {
    expect roster(tab) == "Pip Dot Fritz" and tab.is_visible("3 of 24 beds")
    expect text_of(tab, "#purse") == "40p" and tab.is_disabled("Retire look-alikes 0")
    tab.reload()
  }
}

test "tonight's cast aren't retired as look-alikes, and the ring shows who is left" {
  tab = open_circus(circus_of([]))
  tab.click("Rehearse everyone")
  bill = text_of(tab, ".bill")
  expect text_of(tab, ".bill .player") == "Ivy hungry | Nero hungry | Tilly hungry"
  retire_look_alikes(tab, 6)
  expect roster(tab) == "Pip Dot Fritz Tilly Nero Ivy" and text_of(tab, ".bill") == bill
  expect text_of(tab, ".caption") == "6 fleas, waiting for your word"
}

test "a record that passes a commission doesn't save a look-alike that has no part" {
  tab = open_circus(engaged(List.filled(12, tumbler), 3, [town_single]))
  expect saved_in(tab).fleas.all(flea => town_single.stunt().is_met_by(flea.records[0]))
  expect text_of(tab, ".bill li strong")
    == "Mayor Tubbs's commission | The Matchbox Parade | The Tumbling Twins"
  players = [1, 2, 3].map(place => text_of(tab, ".bill li:nth-child({place}) .player"))
  expect players.map(it => it.replace(" hungry", ""))
    == ["Bruno | Mabel", "Ivy | Nero | Tilly", "Gus | Olive"]

  bill = text_of(tab, ".bill")
  retire_look_alikes(tab, 2)
  expect roster(tab) == "Pip Dot Fritz Mabel Bruno Olive Gus Tilly Nero Ivy"
  expect text_of(tab, ".bill") == bill
}

test "the most practiced look-alikes stay" {
  var circus = circus_of([])
  _ = circus.rehearse([11, 11, 10])
  tab = open_circus(circus)
  retire_look_alikes(tab, 9)
  expect roster(tab) == "Pip Nero Ivy"
}

test "three of a kind aren't too many, whatever a fourth nearly is" {
  coil = Genome {}.with_copies(:coil, 1)
  tab = open_circus(
    circus_of([coil, coil, coil, coil.with_copies(:coil, 2), low_spinner] + soloists)
  )
  expect tab.is_disabled("Retire look-alikes 0")
}

test "a kept flea and a picked parent aren't counted, named or retired as look-alikes" {
  tab = open_circus(circus_of(List.filled(6, springy) + soloists))
  expect tab.is_enabled("Retire look-alikes 3")
  pick_parent(tab, "Zelda")
  tab.click("Mabel")
  tab.click("Keep")
  tab.click("Retire look-alikes 1")
  expect tab.is_visible("Retire 1 look-alike?")
  expect tab.is_visible("Otto will retire for good, and stay in the books.")
  tab.click("Retire")
  expect ids_retired(saved_in(tab)) == [4] and text_of(tab, ".parent strong") == "Zelda"

  // It can be used again the same day.
  tab.click("Keep")
  retire_look_alikes(tab, 1)
  expect ids_retired(saved_in(tab)) == [4, 5] and tab.is_visible("Retired")
}

test "beds that look-alikes have left take a clutch, with nobody else retiring" {
  mixed = Genome { counts: [1, 1, 1, 1, 1, 1, 1, 1, 0, 0, 0, 0] }
  var circus = circus_of([mixed, mixed, springy, springy, low_spinner], purse: 80)
  for _ in 0..3 { circus.breed(0, 1) }
  _ = circus.hold_show()
  tab = open_circus(circus)
  expect tab.is_visible("24 of 24 beds") and text_of(tab, "#purse") == "10p"
  retire_look_alikes(tab, 4)
  expect tab.is_visible("20 of 24 beds") and text_of(tab, "#purse") == "10p"
  pick_parent(tab, "Pip")
  pick_parent(tab, "Dot")
  hatch(tab)
  expect tab.is_visible("24 of 24 beds") and ids_retired(saved_in(tab)) == [8, 9, 10, 11]
}

test "a yes doesn't retire a flea that has since rehearsed in another tab, or one that wasn't named" {
  tab = open_circus(circus_of([]))
  tab.click("Retire look-alikes 9")
  other = open_tab("/")
  other.set_frame_rate(4)
  other.click("Ivy")
  other.click("Rehearse")
  tab.click("Retire")
  wait(1s)
  expect roster(tab) == "Pip Dot Fritz Ivy" and roster(other) == "Pip Dot Fritz Ivy"
  expect tab.is_enabled("Retire look-alikes 1")
}

test "a yes goes by the newest save, and retires nobody from a new circus" {
  is_new = each(false, true)
  tab = open_circus(circus_of([]))
  tab.click("Retire look-alikes 9")
  var elsewhere = circus_of([])
  elsewhere.set_kept(5, true)
  saved =
    json.encode(elsewhere).replace(`"seed":1,`, if is_new { `"seed":2,` } else { `"seed":1,` })
  tab.store(:local, "circus", saved, is_heard: false)
  tab.click("Retire")
  expect saved_in(tab).troupe().size == if is_new { 12 } else { 4 }
}

test "look-alikes can be retired on a phone and by keyboard, and the focus stays in the nursery" {
  tab = open_circus(circus_of([]))
  tab.resize(360, 740)
  tab.press_in("Retire look-alikes 9", "enter")
  tab.press("escape")
  expect tab.is_focused("Retire look-alikes 9") and ids_retired(saved_in(tab)) == []
  tab.press("enter")
  expect tab.is_focused("Not now") and not tab.overflows_horizontally(css("html"))
  tab.press("tab")
  tab.press("enter")
  expect roster(tab) == "Pip Dot Fritz" and tab.is_focused(css("#nursery"))
}
