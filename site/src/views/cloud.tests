import test_tabs { BrowserTab, css, wait }
import ../helpers {
  circus_of, click_in_cloud, color_in, open_circus, springy, text_of, village_double, with_patrons,
}
import ../rules/genes { Genome }

with test_tabs

// Dot's hat is hsl(137 80% 62%).
const dots_color = (81, 236, 125)
const paper = (255, 250, 240)

fn color(tab: BrowserTab, x: F64, y: F64) -> (Int, Int, Int) {
  color_in(tab, "#cloud", 420.0, x, y)
}

fn rehearsed() -> BrowserTab {
  tab = open_circus(circus_of([Genome {}, springy]))
  tab.click("Rehearse everyone")
  tab
}

// The turns run from 0.5 to 3.5 across 372 units, and the poise from 0 to 100 up 300.
const dot_x = 36.0 + (1.747 - 0.5) / 3.0 * 372.0
const dot_y = 308.0 - 20.0 * 3.0

test "a flea is in the cloud only once it has rehearsed, at its turns and its poise" {
  tab = open_circus(circus_of([Genome {}, springy]))
  expect text_of(tab, ".cloud .notice") == "Each flea gets a dot here once it has rehearsed."
  expect color(tab, dot_x, dot_y + 2.0) == paper
  tab.click("Rehearse everyone")
  expect color(tab, dot_x, dot_y + 2.0) == dots_color and tab.count(css(".cloud .notice")) == 0

  // A tired jump doesn't move it.
  tab.click("Rehearse everyone")
  expect color(tab, dot_x, dot_y + 2.0) == dots_color
}

test "the axes can be changed" {
  tab = rehearsed()
  tab.type("Up the side", "Height (cm)")
  tab.type("Along the bottom", "Length (cm)")

  // The length runs from 15 to 40, and the height from 8 to 18.
  expect color(tab, 36.0 + 12.7 / 25.0 * 372.0, 308.0 - 8.4 * 30.0) == dots_color
}

test "gold is for a completed third turn, and green for any other stuck landing" {
  tab = rehearsed()
  expect color(tab, 352.0, 80.0) == (251, 226, 154) and color(tab, 340.0, 80.0) == (220, 239, 213)
  expect color(tab, 390.0, 280.0) == paper
}

test "the family pattern runs between the ordinary fleas, and a rare one doesn't bend it" {
  tab = open_circus(circus_of([Genome {}, springy, Genome {}.with_copies(:pillbug, 2)]))
  tab.click("Rehearse everyone")

  // The plain fleas have 248° and 90° of poise. Four fifths of the way to Dot is in the band's
  // lower half, and between two wedges.
  (x, y) = (59.4 + (dot_x - 59.4) * 0.8, 38.0 + (dot_y - 38.0) * 0.8)
  expect color(tab, x - 10.0, y + 6.0) != paper and color(tab, x + 18.0, y - 11.0) == paper
}

test "a click picks the dot under it, and a click on bare paper picks nothing" {
  tab = rehearsed()
  click_in_cloud(tab, dot_x + 40.0, dot_y)
  expect text_of(tab, ".flea-card h2") == "Pip"
  click_in_cloud(tab, dot_x + 6.0, dot_y)
  expect text_of(tab, ".flea-card h2") == "Dot"
}

test "a second click on a dot, or Enter, picks it as a parent" {
  tab = rehearsed()
  for _ in 0..2 { click_in_cloud(tab, dot_x, dot_y) }
  expect text_of(tab, ".parent strong") == "Dot"
  expect color(tab, dot_x, dot_y + 9.0) == (214, 51, 108)
  tab.press("right")
  tab.press("enter")
  expect text_of(tab, ".parent strong") == "Dot | Pip"

  // Every child of these two has one copy of each of Dot's genes, for 405° and 56° of poise.
  expect color(tab, 36.0 + (405.0 / 360.0 - 0.5) * 124.0, 308.0 - 56.0 * 3.0).1 < 70
}

test "the arrow keys step through the dots, and do nothing while there are none" {
  tab = open_circus(circus_of([Genome {}, springy]))
  tab.press_in(css("#cloud"), "left")
  tab.click("Rehearse everyone")
  tab.press_in(css("#cloud"), "left")
  expect text_of(tab, ".flea-card h2") == "Dot"
  tab.press("right")
  expect text_of(tab, ".flea-card h2") == "Pip"
}

fn axes(tab: BrowserTab) -> List<Text> { [tab.value("Up the side"), tab.value("Along the bottom")] }

test "aiming turns the cloud and shades the target, and stopping turns it back" {
  tab = open_circus(with_patrons(circus_of([]), 3, letters: [village_double]))
  tab.type("Up the side", "Length (cm)")
  tab.click("Aim at The Double")
  wait(1s)
  expect axes(tab) == ["poise", "turns"]
  tab.click("Aim at Mrs. Apple's letter")
  wait(1s)
  expect axes(tab) == ["height", "distance"]

  // The length runs from 15 to 40, and the height from 8 to 16.
  places = [(20.3, 12.2), (25.7, 14.8), (19.7, 13.0), (26.3, 13.0), (23.0, 11.8), (23.0, 15.2)]
  shaded = places.map(((length, height)) => {
    color(tab, 36.0 + (length - 15.0) / 25.0 * 372.0, 308.0 - (height - 8.0) * 37.5) != paper
  })

  expect shaded == [true, true, false, false, false, false]
  tab.click("Stop aiming")
  expect axes(tab) == ["distance", "turns"]
}
