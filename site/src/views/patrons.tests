import json
import test_tabs { BrowserTab, css, open_tab, wait }
import ../helpers {
  circus_of, engaged, letter_for, low_spinner, open_circus, pick_parent, saved_in, text_of,
  village_double, with_patrons,
}
import ../rules/circus { Circus }
import ../rules/letters { Letter }

with test_tabs

const three_letters = [
  village_double,
  Letter { ..village_double, patron: "Mr. Birch", somersaults: 1 },
  Letter { ..village_double, patron: "Miss Cherry", height: 16 },
]

fn third_morning(purse: Int) -> Circus {
  with_patrons(circus_of([], purse: purse), 3, letters: three_letters)
}

fn next_day(tab: BrowserTab) {
  tab.click("Start the show")
  tab.press("escape")
}

test "letters come on day 3, and are the same after a rehearsal, a clutch, a reload and in a new tab" {
  set_time_limit(120s)
  tab = open_circus(circus_of([]))
  for _ in 0..2 {
    expect tab.count(css(".letter")) == 0 and tab.has_text(css(".patrons"), "from day 3")
    next_day(tab)
  }

  morning = text_of(tab, ".letter")
  expect text_of(tab, ".letter small") == "Village | Village | Village"
  tab.click("Rehearse everyone")
  pick_parent(tab, "Pip")
  pick_parent(tab, "Dot")
  tab.click(css("#breed"))
  tab.reload()
  expect text_of(tab, ".letter") == morning and text_of(open_tab("/"), ".letter") == morning
}

test "a letter gives its patron, its stunt and its terms" {
  court = Letter { ..village_double, rank: :court, somersaults: 3 }
  tab = open_circus(with_patrons(circus_of([], purse: 1000), 3, letters: [court], renown: 5))
  expect tab.texts(css(".letter > :not(footer)")) == [
    "Mrs. Apple Court",
    "3 fleas: exactly 3 somersaults, 12 to 14 cm high, 20 to 24 cm long, stick the landing",
    "2,000p fee, 1,000p deposit",
  ]
  expect text_of(tab, "#renown") == "5"
}

test "signing pays one deposit, even at a double click" {
  tab = open_circus(third_morning(55))
  tab.double_click("Sign with Mr. Birch")
  wait(2s)
  expect text_of(tab, "#purse") == "35p" and tab.count(css(".letter")) == 2
  expect text_of(tab, ".commission h3") == "Mr. Birch Village"
  expect text_of(tab, ".shows-left") == "5 shows left"
}

test "a letter can be signed by keyboard with the last 20p, and the focus stays with the patrons" {
  tab = open_circus(third_morning(20))
  tab.press_in("Sign with Mrs. Apple", "enter")
  expect text_of(tab, "#purse") == "0p" and tab.is_focused(css("#patrons"))
}

test "a letter that can't be signed says why" {
  poor = open_circus(third_morning(19))
  expect poor.is_disabled("Sign with Mrs. Apple")
  expect poor.texts(css(".letter .hint"))[0] == "The purse won't stretch to the 20p deposit."
  poor.close()

  busy = open_circus(third_morning(540))
  for patron in ["Mrs. Apple", "Mr. Birch"] {
    busy.click("Sign with {patron}")
    wait(1s)
  }

  expect text_of(busy, "#purse") == "500p" and busy.is_disabled("Sign with Miss Cherry")
  expect text_of(busy, ".letter .hint") == "Two commissions are running already."
}

test "a letter that another tab has just signed is refused, and isn't paid for twice" {
  tab = open_circus(third_morning(55))
  var elsewhere = third_morning(55)
  elsewhere.sign(village_double)
  tab.store(:local, "circus", json.encode(elsewhere), is_heard: false)
  tab.click("Sign with Mrs. Apple")
  expect tab.has_text(css(".toast"), "The letter from Mrs. Apple is no longer on offer.")
  expect saved_in(tab) == elsewhere
}

test "a Town commission that one flea can do has a warning on its last day, and is gone the next" {
  town = letter_for(low_spinner, 10, rank: :town)
  tab = open_circus(engaged([low_spinner], 13, [town], renown: 2))
  expect text_of(tab, ".commission :is(.hint, .shows-left)")
    == "Only 1 of the 2 that it needs | 2 shows left"
  expect tab.count(css(".last-call")) == 0
  next_day(tab)
  expect text_of(tab, ".shows-left") == "1 show left"
  expect tab.has_text(css(".last-call"), "last show for Mr. Birch's commission")
  tab.click("Start the show")
  tab.click("Skip to the bow")
  expect tab.is_visible("Out of shows. The 150p deposit is lost, and so is 1 renown")
  tab.press("escape")
  expect tab.count(css(".commission, .last-call")) == 0 and text_of(tab, "#renown") == "1"
  expect text_of(tab, ".letter small") == "Village | Village | Village"
}

test "a commission says when the other one has its flea" {
  both = [letter_for(low_spinner, 3), letter_for(low_spinner, 3, patron: "Miss Cherry")]
  tab = open_circus(engaged([low_spinner], 3, both))
  expect text_of(tab, ".commission .hint")
    == "On tonight's bill | Its fleas are needed for the other commission"
}

test "the Royal Appointment goes on the sign, which still fits a phone" {
  tab = open_circus(
    engaged([low_spinner], 30, [letter_for(low_spinner, 30)], renown: 7, purse: 20_000)
  )
  tab.resize(360, 740)
  expect tab.count(css("#appointment")) == 0
  tab.click(css("#ready"))
  next_day(tab)
  expect text_of(tab, "#appointment") == "♛ By Royal Appointment, day 31"
  expect tab.count(css(".letter")) == 3 and not tab.overflows_horizontally(css("html"))
}

// All of these are on the screen, and none is behind the ring, which stays at the top on a phone.
fn are_in_view(tab: BrowserTab, selector: Str, height: Int) -> Bool {
  (ring, boxes) = (tab.bounding_box(css("#ring")), tab.bounding_boxes(css(selector)))
  not boxes.is_empty()
    and boxes.all(
      box => box.y >= 0.0 and box.y + box.height <= F64(height) and not box.overlaps(ring)
    )
}

test "from day 3 the first screen counts the waiting letters, and pressing that goes to them" {
  set_time_limit(120s)
  (width, height) = each((360, 740), (1280, 720))
  tab = open_circus(circus_of([]))
  tab.resize(width, height)
  next_day(tab)
  expect tab.count(css("#waiting")) == 0 and not text_of(tab, ".marquee").contains("letter")
  next_day(tab)
  tab.scroll_by(css("html"), 0.0, -5000.0)
  expect are_in_view(tab, "#waiting", height) and not are_in_view(tab, ".letter", height)
  expect not tab.overflows_horizontally(css("html"))
  tab.click("3 letters are waiting")
  wait(1s)
  expect are_in_view(tab, ".letter", height)
  tab.click(css("#first-letter .sign"))
  expect text_of(tab, "#waiting") == "2 letters are waiting"
}

test "by keyboard on a phone, it goes past the commissions to the letters" {
  running = ["Dr. Damson", "Lady Elm"].map(patron => Letter { ..village_double, patron })
  tab = open_circus(with_patrons(circus_of([]), 3, letters: three_letters, commissions: running))
  tab.resize(360, 740)
  tab.press_in("3 letters are waiting", "enter")
  wait(1s)
  expect are_in_view(tab, ".letter", 740)
  tab.press("tab")
  expect tab.is_focused("Aim at Mrs. Apple's letter")
}

test "a double click on the count signs nothing, and the count goes with the last letter" {
  morning = with_patrons(circus_of([]), 3, letters: [village_double])
  tab = open_circus(morning)
  tab.double_click("1 letter is waiting")
  wait(1s)
  expect saved_in(tab) == morning and tab.is_focused(css(".letter"))
  tab.click("Sign with Mrs. Apple")
  expect tab.count(css("#waiting")) == 0
}
