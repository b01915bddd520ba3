import test_tabs { css, wait }
import ../helpers {
  circus_of, open_circus, saved_in, springy, text_of, village_double, with_patrons,
}
import ../rules/genes { Genome }

with test_tabs

test "the card shows the chosen flea's body and genes" {
  tab = open_circus(circus_of([Genome {}, springy]))
  expect text_of(tab, ".flea-card h2") == "Pip"
  tab.click("Dot")
  expect text_of(tab, ".flea-card h2") == "Dot"
    and tab.is_visible("Dot has no rehearsal on record.")
  expect tab.texts(css(".traits dd")) == ["128", "88", "104", "88", "68"]
  expect tab.texts(css(".genes li")) == ["Coil ×2", "Brawn ×2", "Tuck ×2", "Wisp ×2"]
}

test "each rehearsal adds a record, and practice is shown apart from what's inherited" {
  tab = open_circus(circus_of([springy]))
  tab.click("Rehearse")
  tab.click("Rehearse")
  expect text_of(tab, ".records tbody td:not(:first-child)")
    == "16.4 cm | 27.7 cm | 1.74 | 20° | Sprawled | 15.4 cm | 26.0 cm | 1.64 | 24° | Sprawled"
  expect tab.texts(css(".traits dd"))[4] == "68 +2"
  expect saved_in(tab).fleas[0].genome == springy and saved_in(tab).fleas[1].energy == 5
}

test "the ring traces the latest rehearsal, or whichever record is asked for" {
  tab = open_circus(circus_of([springy]))
  tab.click("Rehearse")
  tab.click("Rehearse")
  expect text_of(tab, ".caption") == "Pip on 4 drops: 1.64 turns, so 1 somersault"
  tab.click("Trace the jump on 5 drops")
  expect text_of(tab, ".caption") == "Pip on 5 drops: 1.74 turns, so 1 somersault"
  tab.click("Dot")
  expect text_of(tab, ".caption") == "Dot, who has yet to jump"
}

test "a flea can't be overfed, or rehearse when it's spent" {
  tab = open_circus(circus_of([], purse: 1))
  expect tab.is_disabled("Feed 1p")
  for _ in 0..5 { tab.click("Rehearse") }
  expect tab.is_disabled("Rehearse")
  tab.click("Feed 1p")
  expect tab.is_enabled("Rehearse")
    and tab.is_disabled("Feed 1p")
    and text_of(tab, "#purse") == "0p"
}

test "a kept flea stays kept all day and after a reload, until it's unkept" {
  set_time_limit(120s)
  tab = open_circus(with_patrons(circus_of([], purse: 200), 3, letters: [village_double]))
  tab.click("Keep")
  for button in [
    "Rehearse",
    "Feed 1p",
    "Rehearse everyone",
    css("button", showing: "Feed everyone"),
    "Pick as parent",
    "Dot",
    "Pick as parent",
    css("#breed"),
    css("#hire"),
    css("button", showing: "Retire look-alikes"),
    "Retire",
    "Sign with Mrs. Apple",
    "Rehearse everyone",
    css("#ready"),
    "Start the show",
    "Skip to the bow",
    "On to day 4",
  ] {
    tab.click(button)
    wait(1s)
    expect saved_in(tab).fleas[0].is_kept
  }

  tab.reload()
  expect tab.is_visible(css("[aria-label='Pip'] .kept")) and saved_in(tab).fleas[0].is_kept
  tab.click("Keep")
  expect not tab.is_visible(css("[aria-label='Pip'] .kept")) and not saved_in(tab).fleas[0].is_kept
}
