import json
import test_tabs { BrowserTab, css, open_tab, wait }
import ./helpers {
  all_stars, circus_of, engaged, letter_for, low_spinner, moon_jumper, open_circus, pick_parent,
  saved_in, springy, text_of,
}
import ./rules/genes { Genome }

with test_tabs

test "the score follows the best stuck jump, until the triple is landed before an audience" {
  tab = open_circus(circus_of(all_stars))
  expect text_of(tab, "#goal") == "0 of 3" and tab.has_text(css(".advice"), "Rehearse everyone")
  tab.click("Zelda")
  tab.click("Rehearse")
  expect text_of(tab, "#goal") == "2 of 3"
  tab.click("Rehearse everyone")
  tab.click(css("#ready"))
  expect text_of(tab, "#goal") == "3 of 3" and text_of(tab, "#acts") == "0 of 12"
  tab.click("Start the show")
  tab.press("escape")
  expect text_of(tab, "#goal") == "★ Day 1" and text_of(tab, "#acts") == "4 of 12"
}

test "a stuck quadruple scores three of three, and its record has all its turns" {
  tab = open_circus(circus_of([Genome { counts: [1, 0, 0, 2, 2, 0, 0, 2, 2, 2, 0, 0] }]))
  tab.click("Rehearse")
  expect text_of(tab, ".records td:is(:nth-child(4), :last-child)") == "4.05 | Stuck it"
  expect text_of(tab, "#goal") == "3 of 3"
}

test "on day 3 the ringmaster suggests a stray, and once it has rehearsed, breeding from it" {
  tab = open_circus(circus_of([], purse: 200))
  tab.click("Rehearse everyone")
  for _ in 0..2 {
    tab.click("Start the show")
    tab.press("escape")
  }

  expect text_of(tab, ".advice")
    == "Ringmaster: No ordinary flea can turn three times. "
      + "Keep hatching until a rare one comes, or hire a stray."
  tab.click("Hire one 90p")
  expect text_of(tab, ".flea-card hgroup > *") == "Alba | A stray, hired on day 3"
  tab.click("Rehearse")
  expect saved_in(tab).fleas[12].records[0].somersaults() < 3
  expect text_of(tab, ".advice")
    == "Ringmaster: The stars in the cloud break the family pattern. "
      + "Breed them with your best spinners."
}

test "the sound stays off after a reload" {
  tab = open_circus(circus_of([]))
  tab.click("Turn the sound off")
  tab.reload()
  expect tab.is_visible("Turn the sound on")
}

test "starting over asks first, and forgets the picks along with the fleas" {
  tab = open_circus(circus_of([]))
  pick_parent(tab, "Pip")
  pick_parent(tab, "Dot")
  tab.click(css("#breed"))
  tab.click("Alba")
  tab.click("Start a new circus")
  tab.click("Keep this one")
  expect saved_in(tab).fleas.size == 16
  tab.click("Start a new circus")
  tab.click("Start afresh")
  expect saved_in(tab).fleas.size == 12 and text_of(tab, "#purse") == "40p"
  expect text_of(tab, ".flea-card h2") == "Pip" and tab.count(css(".parent.vacant")) == 2
}

test "two tabs share one circus, and one survives the other's starting over" {
  set_time_limit(120s)
  first = open_circus(circus_of([]))
  second = open_tab("/")
  second.set_frame_rate(4)
  pick_parent(first, "Pip")
  pick_parent(first, "Dot")
  first.click(css("#breed"))
  second.click("Rehearse everyone")
  first.click("Rehearse everyone")
  expect saved_in(first).fleas.map(flea => Int(flea.energy)) == List.filled(16, 3)
  first.click("Start the show")
  second.click("Start a new circus")
  second.click("Start afresh")
  wait(1s)
  expect first.count(css(".show")) == 0 and first.count(css(".roster li")) == 12
}

test "a purchase that another tab has made impossible is refused, and costs nothing" {
  tab = open_circus(circus_of([], purse: 90))
  tab.store(:local, "circus", json.encode(circus_of([], purse: 5)), is_heard: false)
  tab.click("Hire one 90p")
  expect tab.has_text(css(".toast"), "can't be done now")
  expect saved_in(tab).purse == 5 and saved_in(tab).fleas.size == 12
}

// All that's on the screen after each step of a day. These are the buttons that mean nothing twice.
fn screens_of_a_day(clicks_twice: Bool) -> List<Text> {
  tab = open_circus(circus_of([springy], purse: 300))
  pick_parent(tab, "Pip")
  pick_parent(tab, "Dot")
  var screens = List<Text>()
  for label in [
    "Hatch", "Hire one", "Try out", "Ready the cast", "Start the show", "Skip", "On to day",
  ] {
    button = css("button", showing: label)
    if clicks_twice { tab.double_click(button) } else { tab.click(button) }
    wait(1s)
    screens.push(tab.screen())
  }

  tab.close()
  screens
}

test "a day that's played in double clicks goes just as it does in single ones" {
  set_time_limit(120s)
  expect screens_of_a_day(true) == screens_of_a_day(false)
}

test "a damaged save gives a new circus, and says so" {
  good = json.encode(circus_of([]))
  damaged = each("\{", good.replace(`"id":3`, `"id":4`), good.replace(`"purse":40`, `"purse":-1`))
  tab = open_circus(circus_of([]))
  tab.store(:local, "circus", damaged)
  tab.reload()
  expect tab.has_text(css(".alert"), "couldn't be read") and tab.count(css(".roster li")) == 12
}

test "no run of clicks breaks the page" {
  set_time_limit(120s)
  open_circus(circus_of(all_stars, purse: 500)).run_random_steps(120)
}

test "no run of clicks breaks a page that has letters and commissions" {
  set_time_limit(120s)
  var circus =
    engaged(all_stars, 6, [letter_for(low_spinner, 4, rank: :town)], renown: 2, purse: 500)
  _ = circus.hold_show()
  open_circus(circus).run_random_steps(60)
}

test "the page fits a phone, with every book open" {
  tab = open_circus(circus_of(all_stars))
  tab.resize(360, 740)
  tab.click("Rehearse everyone")
  for book in ["Ledger", "Family tree", "Genes", "Acts"] {
    tab.click(book)
    expect not tab.overflows_horizontally(css("html"))
  }
}

fn is_under_a_toast(tab: BrowserTab, button: Str) -> Bool {
  tab.is_visible(css(".toast"))
    and tab.bounding_boxes(css(".toast")).any(toast => toast.overlaps(tab.bounding_box(button)))
}

test "news of an act never covers the button that starts the show, or those in it" {
  set_time_limit(120s)
  (width, height) = each((360, 740), (360, 560), (740, 360), (900, 700), (1280, 720))
  tab = open_circus(circus_of(all_stars))
  tab.resize(width, height)
  tab.click("Rehearse everyone")
  expect tab.count(css(".toast")) == 3
  tab.scroll_by(css("html"), 0.0, tab.bounding_box("Start the show").y - F64(height))
  for _ in 0..height / 120 {
    tab.scroll_by(css("html"), 0.0, 120.0)

    // On a phone the ring stays at the top, and the button passes behind it.
    if tab.bounding_box("Start the show").overlaps(tab.bounding_box(css("#ring"))) { break }
    expect not is_under_a_toast(tab, "Start the show")
  }

  tab.press_in("Start the show", "enter")
  expect not is_under_a_toast(tab, "Skip to the bow")
  tab.click("Skip to the bow")
  expect not is_under_a_toast(tab, "On to day 2")
}

test "news of an act is hidden for the show, and is back if the show is left in time" {
  tab = open_circus(circus_of([moon_jumper]))
  tab.click("Rehearse")
  expect tab.is_visible(css(".toast"))
  tab.click("Start the show")
  expect not tab.is_visible(css(".toast"))
  tab.press("escape")
  expect tab.is_visible(css(".toast"))
}

test "the pictures and the styles turn narrow at the same width" {
  (width, is_narrow) = each((760, true), (761, false))
  tab = open_circus(circus_of([springy]))
  tab.resize(width, 900)
  (ring, cloud) = (tab.bounding_box(css("#ring")), tab.bounding_box(css(".cloud")))
  expect (ring.width < 2.0 * ring.height) == is_narrow
  expect (cloud.width > F64(width) / 2.0) == is_narrow

  for button in ["Rehearse", "Start the show", "Skip to the bow"] { tab.click(button) }
  picture = tab.bounding_box(css("#gala"))
  expect (picture.width < 2.0 * picture.height) == is_narrow
  title = tab.bounding_box(css(".reviews strong"))
  expect (tab.bounding_box(css(".reviews span")).x == title.x) == is_narrow

  tab.resize(width, 600)
  is_beside = tab.bounding_box(css(".reviews")).x > tab.bounding_box(css("#gala")).x
  expect is_beside == is_narrow
}
