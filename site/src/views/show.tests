import json
import test_tabs { BoundingBox, BrowserTab, becomes_true, css, wait }
import ../helpers {
  all_stars, circus_of, color_in, engaged, letter_for, low_spinner, open_circus, pick_parent,
  saved_in, soloists, springy, text_of, triple_turner, village_double,
}
import ../rules/acts { Act }
import ../rules/jump { Jump }

with test_tabs

// Tonight has the Matchbox Parade, and then Pip in Ring the Bell.
fn rehearsed() -> BrowserTab {
  tab = open_circus(circus_of([springy]))
  tab.click("Rehearse everyone")
  tab
}

test "the acts play in turn, and each is reviewed only once it has landed" {
  tab = rehearsed()
  tab.click("Ready the cast 4p")
  tab.click("Start the show")
  wait(2s)
  expect text_of(tab, ".show h2") == "The Matchbox Parade" and tab.count(css(".reviews b")) == 0
  expect becomes_true(5s, () => text_of(tab, ".show h2") == "Ring the Bell")
  expect text_of(tab, ".reviews b") == "24p"
  expect becomes_true(7s, () => tab.is_visible("Bravo!"))
  expect tab.texts(css(".reviews span"))[1] == "Pip brought it off, in a premiere"
  expect text_of(tab, "#takings") == "Takings: 74p, with 10p from the gate"
  expect tab.is_focused("On to day 2")
  tab.click("On to day 2")
  expect text_of(tab, "#day") == "2" and text_of(tab, "#purse") == "110p"
  expect text_of(tab, ".bill .fee") == "12p | 20p"
}

test "with less motion, the show opens at the bow, with every review" {
  tab = open_circus(circus_of([springy]))
  tab.set_reduced_motion(true)
  for button in ["Rehearse everyone", "Ready the cast 4p", "Start the show"] { tab.click(button) }
  expect text_of(tab, ".show header > *") == "The end of day 1 | Bravo!"
  expect tab.texts(css(".reviews :is(span, b)")) == [
    "Ivy, Nero and Tilly brought it off, in a premiere",
    "24p",
    "Pip brought it off, in a premiere",
    "40p",
  ]
  expect text_of(tab, "#takings strong") == "74p" and text_of(tab, ".show button") == "On to day 2"
}

test "a hungry player flops and isn't paid, and the review says why" {
  tab = rehearsed()
  tab.click("Ready the cast 4p")
  tab.click("Rehearse")
  tab.click("Start the show")
  tab.click("Skip to the bow")
  expect tab.is_visible("A mixed evening")
  expect text_of(tab, ".flop > *") == "Ring the Bell | Pip didn't get high enough | 0p"
  expect text_of(tab, "#takings strong") == "34p"
}

test "a double click on Skip stops at the bow, with the reviews and the takings" {
  tab = rehearsed()
  tab.click("Start the show")
  wait(1s)
  tab.double_click("Skip to the bow")
  expect text_of(tab, ".flop:last-child span") == "Pip didn't get high enough"
  expect text_of(tab, "#takings strong") == "10p" and tab.is_focused("On to day 2")
}

test "a spent player sleeps through its act" {
  tab = open_circus(circus_of([springy]))
  for _ in 0..5 { tab.click("Rehearse") }
  tab.click("Start the show")
  expect becomes_true(5s, () => tab.is_visible("Oh dear"))
  expect text_of(tab, ".flop span") == "Pip was too tired to jump"
}

test "a review names spent players together, and leaves out those who brought it off" {
  (spent, review) =
    each((3, "Nero, Tilly and Gus were too tired to jump"), (1, "Nero was too tired to jump"))
  var circus = circus_of([])
  players: List<FleaId> = [10, 9, 8]
  _ = circus.rehearse(players)
  circus.ready_the_cast()
  for _ in 0..5 { _ = circus.rehearse(players[..spent]) }
  tab = open_circus(circus)
  tab.click("Start the show")
  tab.click("Skip to the bow")
  expect text_of(tab, ".flop > *") == "The Matchbox Parade | {review} | 0p"
}

// The review of Pip, Dot and Fritz, or as many of them as there are jumps.
fn complaints_in(act: Act, jumps: [Jump?]) -> Text {
  complaints_about(List.filled_by(jumps.size, flea => Performance {
    booking: :act(act),
    flea,
    jump: jumps[flea],
  }))
}

test "each way of failing is given once, in the order of the players" {
  hop = Jump { energy: 5, height: 160, distance: 200, degrees: 20, poise: 60 }
  (low, flop) = (Jump { ..hop, height: 50 }, Jump { ..hop, degrees: 180 })
  expect complaints_in(:parade, [low, none, Jump { ..hop, height: 70 }])
    == "Pip and Fritz didn't get high enough and Dot was too tired to jump"
  expect complaints_in(:parade, [none, flop, low])
    == "Pip was too tired to jump, Dot spoiled the landing and Fritz didn't get high enough"
  expect complaints_in(:parade, [flop, hop, flop]) == "Pip and Fritz spoiled the landing"
  expect complaints_in(:pinhead, [hop]) == "Pip wasn't steady enough"
  expect complaints_in(:pinhead, [hop, hop]) == "Pip and Dot weren't steady enough"
}

test "a show with no acts still takes the gate" {
  tab = open_circus(circus_of([]))
  tab.click("Start the show")
  expect tab.is_visible("An empty ring") and text_of(tab, "#takings strong") == "10p"
}

test "leaving in the middle of a show pays once, and starts the next day afresh" {
  leaves_by_reloading = each(false, true)
  tab = rehearsed()
  pick_parent(tab, "Pip")
  tab.click("Ready the cast 4p")
  tab.click("Start the show")
  wait(1s)
  if leaves_by_reloading { tab.reload() } else { tab.press("escape") }
  wait(10s)
  expect tab.count(css(".show")) == 0 and tab.count(css(".parent.vacant")) == 2
  expect saved_in(tab).day == 2 and text_of(tab, "#purse") == "110p"
}

test "one key too many doesn't hold the next night's show, and going to the button does" {
  set_time_limit(120s)
  keys = each(List.filled(5, "enter"), List.filled(5, "space"), ["escape", "enter"])
  tab = rehearsed()
  tab.click("Start the show")
  settled = saved_in(tab)
  for key in keys {
    wait(1s)
    tab.press(key)
  }

  expect text_of(tab, "#day") == "2" and tab.count(css(".show")) == 0 and saved_in(tab) == settled
  for _ in 0..2 {
    if not tab.is_focused("Start the show") { tab.press("tab") }
  }

  tab.press("enter")
  tab.press("enter")
  expect text_of(tab, ".show h2") == "The end of day 2"
}

type Exit = by_keys | by_holding_the_key | by_escape | by_clicks | after_watching | by_another_tab

fn leave(tab: BrowserTab, exit: Exit, key: Str) {
  match exit {
    :by_keys => for _ in 0..2 { tab.press(key) }
    :by_holding_the_key => {
      tab.press(key)
      tab.key_down(key)
      for _ in 0..3 { tab.key_repeat(key) }
      tab.key_up(key)
    }
    :by_escape => tab.press("escape")
    :by_clicks => for _ in 0..2 {
      wait(1s)
      tab.click(css(".show button"))
    }
    :after_watching => {
      expect becomes_true(30s, () => tab.is_visible(css("#takings")))
      tab.press(key)
    }
    :by_another_tab => {
      var elsewhere = saved_in(tab)
      elsewhere.set_kept(0, not elsewhere.fleas[0].is_kept)
      tab.store(:local, "circus", json.encode(elsewhere))
    }
  }
}

test "however a show is started and left, Enter and Space then change nothing" {
  set_time_limit(120s)
  (key, is_clicked) = (each("enter", "space"), each(false, true))
  tab = rehearsed()
  for nights, exit in Exit.all {
    if is_clicked { tab.click("Start the show") } else { tab.press_in("Start the show", key) }
    leave(tab, exit, key)
    expect tab.count(css(".show")) == 0 and saved_in(tab).day == nights + 2

    before = (saved_in(tab), tab.screen(), tab.bounding_box("Start the show"))
    for pause in [0s, 1s] {
      wait(pause)
      tab.press(key)
    }

    wait(1s)
    expect (saved_in(tab), tab.screen(), tab.bounding_box("Start the show")) == before
  }
}

test "a troupe of stars plays all twelve acts in three evenings, with the triple on the first" {
  set_time_limit(120s)
  tab = open_circus(circus_of(all_stars))
  for _ in 0..3 { tab.click("Rehearse everyone") }
  for banner in ["THE TRIPLE, AT LAST!", "A DYNASTY IS BORN!", "Bravo!"] {
    tab.click(css("#ready"))
    tab.click("Start the show")
    expect becomes_true(30s, () => tab.is_visible(banner))
    expect tab.count(css(".reviews b")) == 4 and tab.count(css(".flop")) == 0
    tab.click(css(".show button"))
  }

  expect saved_in(tab).premieres.size == 12
}

test "the reviews report a commission that came off, and one that ran out" {
  tab = open_circus(engaged([low_spinner], 7, [village_double, letter_for(low_spinner, 5)]))
  expect text_of(tab, ".bill li:first-child :is(strong, .fee, .player)")
    == "Mr. Birch's commission | 100p with the deposit | Pip hungry"
  tab.click("Ready the cast 4p")
  tab.click("Start the show")
  expect text_of(tab, ".show h2") == "Mr. Birch's commission" and tab.count(css(".flop")) == 0
  tab.click("Skip to the bow")
  expect tab.texts(css(".reviews li:first-child > *")) == [
    "Mr. Birch's commission",
    "Pip brought it off, for the 80p fee, the 20p deposit and 1 renown",
    "100p",
  ]
  expect text_of(tab, ".flop > *")
    == "Mrs. Apple's commission | Out of shows. The 20p deposit is lost, and so is 1 renown"
  expect text_of(tab, "#takings strong") == "134p" and tab.is_visible("A mixed evening")
  tab.click("On to day 8")
  expect text_of(tab, "#purse") == "170p" and text_of(tab, "#renown") == "0"
}

test "a flop in a fifth show is reviewed as both, and no renown is lost if there's none" {
  tab = open_circus(engaged([low_spinner], 7, [letter_for(low_spinner, 3)]))
  tab.click("Start the show")
  tab.click("Skip to the bow")
  reviews = tab.texts(css(".flop span"))
  expect reviews.first() == "Pip didn't complete the turns"
  expect reviews.last() == "Out of shows. The 20p deposit is lost"
}

test "a commission is played with its bands drawn, even if its player is spent" {
  is_spent = each(false, true)
  var circus = engaged([low_spinner], 3, [letter_for(low_spinner, 3)])
  if is_spent { _ = circus.rehearse([0, 0, 0, 0]) }
  tab = open_circus(circus)
  tab.click("Start the show")
  wait(500ms)
  expect text_of(tab, ".show header p")
    == "Pip: exactly 2 somersaults, 10 to 13 cm high, 13 to 19 cm long, stick the landing"

  // The camera takes in 146 mm in 264 units, up from y = 330, and 200 mm about the middle.
  scale = 264.0 / 146.0
  mats = [127.0, 133.0, 187.0, 193.0].map(length => {
    color_in(tab, "#gala", 900.0, 450.0 + (length - 100.0) * scale, 348.0) == (63, 184, 176)
  })

  bands = [97.0, 103.0, 127.0, 133.0].map(height => {
    color_in(tab, "#gala", 900.0, 880.0, 330.0 - height * scale).1 > 50
  })

  expect mats == [false, true, true, false] and bands == [false, true, true, false]
}

// A box may stand out by less than a pixel, from rounding.
fn is_within(inner: BoundingBox, outer: BoundingBox) -> Bool {
  outer.x - inner.x < 1.0
    and outer.y - inner.y < 1.0
    and inner.x + inner.width - (outer.x + outer.width) < 1.0
    and inner.y + inner.height - (outer.y + outer.height) < 1.0
}

// Each of these is whole on the screen and in the dialog, and none lies over another.
fn expect_in_sight(tab: BrowserTab, width: Int, height: Int, parts: [Str]) {
  window = BoundingBox { x: 0.0, y: 0.0, width: F64(width), height: F64(height) }
  (stage, boxes) = (tab.bounding_box(css(".show")), parts.map(part => tab.bounding_box(css(part))))
  for i, box in boxes {
    expect is_within(box, window) and is_within(box, stage)
    expect not boxes[..i].any(other => other.overlaps(box))
  }
}

fn expect_each_review_can_be_read(tab: BrowserTab) {
  list = tab.bounding_box(css(".reviews"))
  expect is_within(list, tab.bounding_box(css(".show")))
  for i in 0..tab.count(css(".reviews li")) {
    review = css(".reviews li:nth-child({i + 1})")
    box = tab.bounding_box(review)
    if is_within(box, list) { continue }
    tab.scroll_by(css(".reviews"), 0.0, box.y - list.y)
    expect is_within(tab.bounding_box(review), list)
  }
}

test "a phone that's held sideways shows the whole of each act, and then the bow" {
  set_time_limit(120s)
  (width, height) = each((667, 375), (740, 360), (844, 390), (844, 340))
  tab = open_circus(engaged(all_stars, 3, [letter_for(low_spinner, 3)]))
  tab.resize(width, height)
  tab.click(css("#ready"))
  tab.click("Start the show")
  titles = tab.texts(css(".reviews strong"))
  expect titles.size == 4 and titles[0] == "Mr. Birch's commission"
  for title in titles {
    expect becomes_true(10s, () => text_of(tab, ".show h2") == title)
    expect_in_sight(tab, width, height, [".show h2", "#gala", ".show button"])
  }

  expect becomes_true(10s, () => tab.is_visible("On to day 4"))
  expect_in_sight(tab, width, height, ["#takings", ".show button"])
  expect_each_review_can_be_read(tab)
}

// Two Court commissions are on their last night, and two acts follow them.
fn wordiest_show(is_readied: Bool) -> BrowserTab {
  commissions = [
    letter_for(triple_turner, 3, rank: :court, patron: "Duchess Ottilie"),
    letter_for(low_spinner, 3, rank: :court, patron: "Queen Adelaide"),
  ]
  troupe = List.filled(3, triple_turner) + List.filled(3, low_spinner) + soloists
  var circus = engaged(troupe, 7, commissions, renown: 5)
  if is_readied { circus.ready_the_cast() }
  tab = open_circus(circus)
  tab.click("Start the show")
  tab
}

// These lie on both sides of each size at which the styles change.
fn sideways_screens() -> List<(Int, Int)> {
  [667, 760, 761, 932, 1280]
    .flat_map(width => [340, 430, 539, 540, 625, 720].map(height => (width, height)))
    .filter(((width, height)) => width > height)
}

test "on any sideways screen, the wordiest show keeps its title, picture and button in sight" {
  set_time_limit(480s)
  tab = wordiest_show(each(true, false))

  // The first act has the longest heading, and the last has the most reviews beside it.
  for reviews in [0, 4] {
    expect becomes_true(30s, () => tab.count(css(".reviews b")) == reviews)
    for (width, height) in sideways_screens() {
      tab.resize(width, height)
      expect tab.is_visible("Skip to the bow")
      expect_in_sight(tab, width, height, [".show header", "#gala", ".reviews", ".show button"])
      picture = tab.bounding_box(css("#gala"))
      expect picture.height >= 200.0
    }
  }

  tab.click("Skip to the bow")
  for (width, height) in sideways_screens() {
    tab.resize(width, height)
    expect_in_sight(tab, width, height, ["#takings", ".reviews", ".show button"])
    expect_each_review_can_be_read(tab)
  }
}
