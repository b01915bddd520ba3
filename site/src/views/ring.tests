import test_tabs { css, open_tab, role, wait }
import ../helpers { circus_of, open_circus, color_in, springy, text_of }
import ../rules/genes { Genome }

with test_tabs

fn fleas_with(tab: test_tabs.BrowserTab, drops: Int) -> Int {
  tab.count(css(".roster [aria-label='{drops} of 5 drops']"))
}

test "a new circus has twelve well-fed fleas and forty pence" {
  tab = open_tab("/")
  expect fleas_with(tab, 5) == 12 and tab.texts(css(".roster .name"))[..2] == ["Pip", "Dot"]
  expect text_of(tab, "#day") == "1" and text_of(tab, "#purse") == "40p"
  expect tab.is_disabled("Feed everyone 0p")
}

test "rehearsing tires everyone, feeding costs what it says, and a reload keeps both" {
  tab = open_tab("/")
  tab.click("Rehearse everyone")
  tab.click("Rehearse everyone")
  expect tab.is_visible(role(:img, "The ring, with 12 traced jumps"))
  tab.reload()
  expect fleas_with(tab, 3) == 12
  tab.click("Feed everyone 24p")
  expect fleas_with(tab, 5) == 12 and text_of(tab, "#purse") == "16p"
}

test "a spent troupe can't rehearse, and a short purse feeds what it can" {
  tab = open_circus(circus_of([], purse: 14))
  for _ in 0..5 { tab.click("Rehearse everyone") }
  expect tab.is_disabled("Rehearse everyone")
  tab.click("Feed everyone 14p")
  expect fleas_with(tab, 1) == 10 and fleas_with(tab, 2) == 2 and text_of(tab, "#purse") == "0p"
}

test "the trace is the recorded arc, with a bead for the completed turn" {
  tab = open_circus(circus_of([springy]))
  tab.click("Rehearse")
  wait(2.5s)

  // The jump's 164 mm fill 208 units, so its 277 mm run from x = 234.3 to 585.7 along y = 274.
  // Pip's color is hsl(0 80% 62%), and the turn is complete at 360 / 629 of the way.
  on_arc = color_in(tab, "#ring", 820.0, 234.3 + 351.4 * 0.75, 274.0 - 208.0 * 0.75)
  expect on_arc.0 > 200 and on_arc.1 < 120
  expect color_in(tab, "#ring", 820.0, 410.0, 150.0).0 < 120
  expect color_in(tab, "#ring", 820.0, 435.4 - 6.0, 70.4) == (242, 185, 59)
}

test "the wedge at the landing is as wide as the flea's poise" {
  tab = open_circus(circus_of([springy]))
  tab.click("Rehearse")

  // By now the flea is in the air again, and out of the way. Its poise is 20°.
  wait(5.5s)
  inside = color_in(tab, "#ring", 820.0, 592.6, 234.6)
  outside = color_in(tab, "#ring", 820.0, 605.7, 239.4)
  expect inside.1 > inside.0 and outside.1 < outside.0
}

test "the ring shows the jumps that were just made, and not the fleas' best" {
  // On five drops this flea sticks its single, and on its last drop it doesn't.
  tab = open_circus(circus_of([Genome {}.with_copies(:tuck, 1)]))
  tab.click("Rehearse everyone")
  expect text_of(tab, ".caption") == "12 jumped, and 1 stuck the landing"
  for _ in 0..4 { tab.click("Rehearse everyone") }
  expect text_of(tab, ".caption") == "12 jumped, and 0 stuck the landing"
}

test "each flea in a rehearsal leaves its own arc, and the stuck landings are counted" {
  // Pip sprawls and the plain fleas stumble. Only Dot, with Velvet, has the poise to stick it.
  tab = open_circus(circus_of([springy, Genome {}.with_copies(:velvet, 1)]))
  tab.click("Rehearse everyone")
  expect text_of(tab, ".caption") == "12 jumped, and 1 stuck the landing"

  // Dot jumps 108 mm high and 241 long, on the same scale as above, in hsl(137 80% 62%).
  wait(5s)
  top = color_in(tab, "#ring", 820.0, 234.3 + 120.5 * 1.268, 274.0 - 108.0 * 1.268)
  expect top.1 > 180 and top.0 < 120
}

test "with less motion, a study shows the flea where it came down" {
  tab = open_circus(circus_of([Genome {}.with_copies(:stilt, 2)]))
  tab.set_reduced_motion(true)
  tab.click("Rehearse")
  wait(1s)

  // It jumps 120 mm high and 378 long, and lands at x = 737.6, where its shadow darkens the
  // sawdust.
  expect color_in(tab, "#ring", 820.0, 737.6, 295.0).0 < 180
}
