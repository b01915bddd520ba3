import test_tabs { BrowserTab, css, wait }
import ../helpers {
  circus_of, open_circus, pick_parent, saved_in, springy, text_of, town_single, tumbler,
  village_double, with_patrons,
}

with test_tabs

fn aim_at(tab: BrowserTab, name: Str) {
  tab.click("Aim at {name}")
  wait(1s)
}

test "aiming names the nearest flea and its misses, and changes nothing else" {
  tab = open_circus(circus_of([springy]))
  aim_at(tab, "The Teacup Leap")
  expect text_of(tab, ".nearest") == "Nobody in the troupe has a record yet."
  tab.click("Rehearse")
  expect text_of(tab, ".nearest")
    == "Pip is nearest, on 5 drops. That jump is 6.3 cm short and fails the landing by 41°."

  (saved, bill) = (saved_in(tab), text_of(tab, ".bill"))
  aim_at(tab, "Ring the Bell")
  expect text_of(tab, ".sights :is(h2, p)")
    == "Aiming at Ring the Bell | 1 flea: 16 cm high, any landing | Pip has done it, on 5 drops."
  aim_at(tab, "Ring the Bell")
  expect tab.count(css(".sights")) == 0 and saved_in(tab) == saved and text_of(tab, ".bill") == bill
}

test "only open acts can be aimed at" {
  expect open_circus(circus_of([])).count(css(".playbills button")) == 7
}

test "an aim follows a letter that's signed, and ends when its letter or commission has gone" {
  is_signed = each(false, true)
  tab = open_circus(with_patrons(circus_of([]), 3, letters: [village_double]))
  aim_at(tab, "Mrs. Apple's letter")
  expect text_of(tab, ".sights h2") == "Aiming at Mrs. Apple's letter"
  if is_signed { tab.click("Sign with Mrs. Apple") }
  for _ in 0..if is_signed { 5 } else { 1 } {
    expect tab.has_text(css(".sights h2"), if is_signed { "Apple's commission" } else { "letter" })
    tab.click("Start the show")
    tab.press("escape")
  }

  expect tab.count(css(".sights")) == 0
}

test "on a phone, and by keyboard, aiming brings the cloud into view and can be stopped there" {
  tab = open_circus(with_patrons(circus_of([]), 3, letters: [village_double]))
  tab.resize(360, 740)
  tab.press_in("Aim at Mrs. Apple's letter", "enter")
  wait(1s)
  (ring, cloud) = (tab.bounding_box(css("#ring")), tab.bounding_box(css("#cloud")))
  nearest = tab.bounding_box(css(".nearest"))
  expect cloud.y >= ring.y + ring.height and nearest.y + nearest.height <= 740.0
  expect not tab.overflows_horizontally(css("html"))
  tab.press("tab")
  expect tab.is_focused("Stop aiming")
  tab.press("enter")
  expect tab.count(css(".sights")) == 0 and tab.is_focused(css("#cloud"))
}

test "a double click aims once, and starting over ends the aim" {
  tab = open_circus(circus_of([]))
  tab.double_click("Aim at The Double")
  wait(1s)
  expect text_of(tab, ".sights h2") == "Aiming at The Double"
  tab.click("Start a new circus")
  tab.click("Start afresh")
  expect tab.count(css(".sights")) == 0
}

test "the nursery gives the picked pair's odds for the target, only while there is one" {
  tab = open_circus(circus_of([]))
  pick_parent(tab, "Pip")
  aim_at(tab, "The Teacup Leap")
  expect tab.count(css(".odds")) == 0
  pick_parent(tab, "Dot")
  expect text_of(tab, ".odds")
    == "About 0 in 100 of their children could do The Teacup Leap, untrained, at some energy."
  aim_at(tab, "The Pratfall")
  expect text_of(tab, ".odds")
    .starts_with("About 100 in 100 of their children could do The Pratfall")
  tab.click("Stop aiming")
  expect tab.count(css(".odds")) == 0
}

test "a letter and its aim give the same order, and the odds call it a commission once it's signed" {
  circus = circus_of([tumbler, tumbler], purse: 1150)
  tab = open_circus(with_patrons(circus, 3, letters: [town_single], renown: 2))
  pick_parent(tab, "Pip")
  pick_parent(tab, "Dot")
  aim_at(tab, "Mayor Tubbs's letter")
  order = "2 fleas: exactly 1 somersault, 9 to 12 cm high, 16 to 22 cm long, stick the landing"
  expect text_of(tab, ".letter h3 + p") == order and text_of(tab, ".sights .hint") == order
  expect text_of(tab, ".odds")
    == "About 100 in 100 of their children could do Mayor Tubbs's letter, untrained, at some energy."

  tab.click("Sign with Mayor Tubbs")
  expect text_of(tab, ".odds")
    == "About 100 in 100 of their children could do Mayor Tubbs's commission, untrained, at some energy."
  expect tab.is_visible("Aim at Mayor Tubbs's commission") and text_of(tab, "#purse") == "1,000p"
  expect text_of(tab, ".patrons > .hint") == "No letters are waiting. The post comes each morning."
}
