import test_tabs { css }
import ../helpers { circus_of, open_circus, text_of }

with test_tabs

test "the rules open and close" {
  tab = open_circus(circus_of([]))
  tab.resize(360, 740)
  tab.click("How to play")
  expect tab.bounding_box(css(".rules h2")).y > 0.0
  expect tab.has_text(css(".rules"), "Only completed turns count")
  expect tab.has_text(css(".rules"), "Retire look-alikes clears them out for free")
  expect tab.texts(css(".rules strong"))[4..] == ["Take commissions.", "Aim."]
  tab.click("Back to the ring")
  expect tab.count(css(".rules")) == 0
}

test "the rules give the game's own figures" {
  tab = open_circus(circus_of([]))
  tab.click("How to play")
  for sentence in [
    "A jump uses a drop, a penny buys one, and a night gives back 2.",
    "It leaves the three most practiced of each kind,",
    "From day 3, patrons write each morning",
    "Signing pays a deposit, and two commissions can run at once.",
    "within five shows for its fee, your deposit and 1 renown, or lose the deposit and 1 renown.",
    "The Town writes at 2 renown and the Court at 5,",
    "and 8 earns a Royal Appointment.",
  ] {
    expect text_of(tab, ".rules").contains(sentence)
  }
}
