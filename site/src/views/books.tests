import test_tabs { BrowserTab, css }
import ../helpers { all_stars, circus_of, ids_in_troupe, open_circus, springy, text_of }
import ../rules/genes { Genome }

with test_tabs

fn poster(tab: BrowserTab, position: Int) -> Text {
  text_of(tab, ".playbills li:nth-child({position}) > :not(button)")
}

test "a poster says why its act isn't on" {
  // Dot rings the bell when it's fresh, and lands a single or a pratfall as it tires.
  tab = open_circus(circus_of([Genome {}, springy]))
  expect tab.count(css(".mystery")) == 5
  tab.click("Dot")
  for _ in 0..3 { tab.click("Rehearse") }
  expect poster(tab, 4)
    == "Ring the Bell | 1 flea: 16 cm high, any landing | 20p a night | On tonight's bill"
  expect poster(tab, 1).ends_with("Its fleas are needed in other acts")
  expect poster(tab, 6).ends_with("Nobody in the troupe has done it")
  tab.click("Pip")
  tab.click("Rehearse")
  expect poster(tab, 2).ends_with("Only 1 of the 3 that it needs")
}

test "each hidden poster says what will open it" {
  expect open_circus(circus_of([])).texts(css(".mystery p")) == [
    "Opens when a rare Velvet flea rehearses",
    "Opens when a rare Amber flea rehearses",
    "Opens when a rare Comet flea rehearses",
    "Opens when a rare Pillbug flea rehearses",
    "Opens once the Triple has been landed",
  ]
}

test "rare fleas reveal their acts, and a premiere earns a rosette" {
  tab = open_circus(circus_of(all_stars))
  tab.click("Rehearse everyone")
  expect tab.count(css(".mystery")) == 1 and poster(tab, 4).ends_with("Tonight's bill is full")
  tab.click(css("#ready"))
  tab.click("Start the show")
  tab.press("escape")
  expect tab.count(css(".mystery")) == 0 and tab.count(css(".rosette")) == 4
  expect poster(tab, 11).ends_with("★ Day 1, by Fritz")
}

test "the posters give every act's players, demands and fee" {
  var circus = circus_of(all_stars)
  _ = circus.rehearse(ids_in_troupe(circus))
  circus.ready_the_cast()
  _ = circus.hold_show()
  tab = open_circus(circus)
  posters =
    List.filled_by(12, i => text_of(tab, ".playbills li:nth-child({i + 1}) > :nth-child(-n+3)"))
  expect posters == [
    "The Pratfall | 1 flea: land upside down | 8p a night",
    "The Matchbox Parade | 3 fleas: 8 cm high, no falling over | 12p a night",
    "The Tumbling Twins | 2 fleas: 1 somersault, stick the landing | 16p a night",
    "Ring the Bell | 1 flea: 16 cm high, any landing | 20p a night",
    "The Teacup Leap | 1 flea: 34 cm long, no falling over | 24p a night",
    "The Double | 1 flea: 2 somersaults, stick the landing | 40p a night",
    "Angel on a Pinhead | 1 flea: 15 cm high, 100° of poise, stick the landing | 50p a night",
    "Over the Moon | 1 flea: 23 cm high, stick the landing | 60p a night",
    "The Channel Crossing | 1 flea: 65 cm long, stick the landing | 65p a night",
    "The Catherine Wheels | 2 fleas: 2 somersaults, no higher than 10.5 cm, stick the landing | 70p a night",
    "The Triple | 1 flea: 3 somersaults, stick the landing | 100p a night",
    "The Flying Dynasty | 3 fleas: 3 somersaults, stick the landing | 250p a night",
  ]
}

test "the ledger puts the most turns first, and leads to a flea's card" {
  tab = open_circus(circus_of([Genome {}, springy, Genome {}.with_copies(:amber, 1)]))
  tab.click("Ledger")
  expect tab.texts(css(".ledger tbody tr:first-child td"))[3..7] == ["–", "–", "–", "–"]
  tab.click("Rehearse everyone")
  expect tab.texts(css(".flea-link"))[..2] == ["Dot", "Fritz"]
  expect tab.texts(css(".ledger tbody tr:first-child td"))[3..7]
    == ["16.4 cm", "27.7 cm", "1.74", "20°"]
  expect text_of(tab, ".ledger tbody tr:nth-child(2) td:last-child") == "Amber"
  tab.click("Study Fritz")
  expect text_of(tab, ".flea-card h2") == "Fritz"
}

test "the gene book has each gene's effects, and counts fleas and not copies" {
  tab = open_circus(circus_of([springy, Genome {}.with_copies(:brawn, 1)]))
  tab.click("Genes")
  expect text_of(tab, ".ledger tbody tr:nth-child(2) td") == "Brawn | +13 |  | −3 | +5 | −3 | 2"
}

test "the family tree has both sides of the family, and can be climbed" {
  var circus = circus_of([], purse: 99)
  circus.breed(0, 1)
  _ = circus.hold_show()
  circus.breed(12, 4)
  tab = open_circus(circus)
  tab.click("Family tree")
  expect tab.has_text(css(".books"), "Pip has no forebears")
  tab.click("Edie")
  expect text_of(tab, ".forebear strong") == "Edie | Alba | Pip | Dot | Otto"
  tab.click(css(".forebear", text: "Alba"))
  expect text_of(tab, ".forebear strong") == "Alba | Pip | Dot"
}

test "the family tree stops at the great-grandparents, and has a flea in each place that it holds" {
  var circus = circus_of([], purse: 200)
  circus.breed(0, 1)
  for eldest in [12, 16, 20] {
    _ = circus.hold_show()
    circus.breed(eldest, eldest + 1)
  }

  tab = open_circus(circus)
  tab.click("Paco")
  expect text_of(tab, ".flea-card hgroup p") == "Generation 5, child of Inez and Jinx"
  tab.click("Family tree")
  tree = tab.texts(css(".forebear strong"))
  expect tree.size == 15
  expect ["Alba", "Bingo", "Pip", "Dot"].map(name => tree.count(it => it == name)) == [4, 4, 0, 0]
}
