import json
import test_tabs { BrowserTab, css, open_blank_tab }
import ./rules/circus { Circus }
import ./rules/genes { Genome }

// Opens the page on a saved game.
pub fn open_circus(saved: Circus) -> BrowserTab {
  tab = open_blank_tab()
  tab.set_frame_rate(4)
  tab.store(:local, "circus", json.encode(saved))
  tab.visit("/")
  tab
}

pub fn saved_in(tab: BrowserTab) -> Circus {
  json.try_decode<Circus>(tab.stored(:local, "circus") else "") else panic("nothing is saved")
}

// A first day on which the first fleas have the given genes, and the others have none.
pub fn circus_of(stars: [Genome], purse: Int = 40) -> Circus {
  fleas = List.filled_by(12, id => {
    genome = json.encode(stars.get(id) else Genome {})
    "\{\"id\":{id},\"genome\":{genome},\"origin\":\"founder\",\"generation\":1,\"joined_on\":1}"
  })

  saved = "\{\"seed\":1,\"purse\":{purse},\"fleas\":[{fleas.join(",")}]}"
  json.try_decode<Circus>(saved) else panic("the saved game has another form")
}

pub fn text_of(tab: BrowserTab, selector: Str) -> Text { tab.texts(css(selector)).join(" | ") }
