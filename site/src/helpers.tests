import json
import test_tabs { BrowserTab, css, open_blank_tab }
import ./rules/acts { Act }
import ./rules/body { grow }
import ./rules/circus { Circus }
import ./rules/flea { FleaId }
import ./rules/genes { Genome }
import ./rules/jump { leap }
import ./rules/letters { Letter, Rank }

// Opens the page on a saved game.
pub fn open_circus(saved: Circus) -> BrowserTab {
  tab = open_blank_tab()
  tab.set_frame_rate(4)
  tab.store(:local, "circus", json.encode(saved))
  tab.visit("/")
  tab
}

pub fn saved_in(tab: BrowserTab) -> Circus {
  json.try_decode<Circus>(tab.stored(:local, "circus") else "") else panic("nothing is saved")
}

// A first day on which the first fleas have the given genes, and any others of the twelve have
// none.
pub fn circus_of(stars: [Genome], purse: Int = 40) -> Circus {
  fleas = List.filled_by(max(stars.size, 12), id => {
    genome = json.encode(stars.get(id) else Genome {})
    "\{\"id\":{id},\"genome\":{genome},\"origin\":\"founder\",\"generation\":1,\"joined_on\":1}"
  })

  saved = "\{\"seed\":1,\"purse\":{purse},\"fleas\":[{fleas.join(",")}]}"
  json.try_decode<Circus>(saved) else panic("the saved game has another form")
}

pub fn ids_in_troupe(circus: Circus) -> List<FleaId> { circus.troupe().map(flea => flea.id) }

pub fn ids_retired(circus: Circus) -> List<FleaId> {
  circus.fleas.filter(flea => flea.is_retired).map(flea => flea.id)
}

// As many drops as a flea can hold, and so as many jumps as it can make without a meal.
pub type Drops = Int where 0 <= it <= 5

pub fn text_of(tab: BrowserTab, selector: Str) -> Text { tab.texts(css(selector)).join(" | ") }

// It has 128 spring, 88 legs, 104 curl, 68 balance and 88 weight. Fed and untrained, it jumps 16.4
// cm high and 27.7 long, turns 1.74 times, and has 20° of poise. That just rings the bell, which
// it can't do on four drops.
pub const springy = Genome { counts: [2, 2, 0, 0, 2, 2, 0, 0, 0, 0, 0, 0] }

// Points at a place in the cloud, given in the units that it's drawn in.
pub fn point_in_cloud(tab: BrowserTab, x: F64, y: F64) {
  scale = tab.bounding_box(css("#cloud")).width / 420.0
  tab.point_at(css("#cloud"), x * scale, y * scale)
}

pub fn click_in_cloud(tab: BrowserTab, x: F64, y: F64) {
  point_in_cloud(tab, x, y)
  tab.pointer_down()
  tab.pointer_up()
}

pub fn color_in(tab: BrowserTab, canvas: Str, drawn_width: F64, x: F64, y: F64) -> (Int, Int, Int) {
  scale = tab.bounding_box(css(canvas)).width / drawn_width
  color = tab.color_at(css(canvas), x * scale, y * scale)
  (color.r, color.g, color.b)
}

pub fn pick_parent(tab: BrowserTab, name: Str) {
  tab.click(css(".roster [aria-label='{name}']"))
  if tab.count(css(".roster .is-parent[aria-label='{name}']")) == 0 { tab.click("Pick as parent") }
}

// These fleas are all described as they jump when they're fed and untrained. This one sticks a
// triple, with 1,107° of turn.
pub const triple_turner = Genome { counts: [2, 2, 2, 1, 2, 1, 1, 2, 1, 2, 0, 0] }

// It sticks a double that's low enough for The Catherine Wheels.
pub const low_spinner = Genome { counts: [1, 1, 1, 1, 2, 2, 2, 1, 0, 2, 0, 0] }

// It does Over the Moon.
pub const moon_jumper = Genome { counts: [2, 2, 2, 2, 1, 2, 2, 0, 2, 0, 0, 0] }

// It does Angel on a Pinhead.
pub const pinhead_lander = Genome { counts: [1, 2, 2, 1, 2, 0, 2, 0, 1, 0, 2, 0] }

// It does The Channel Crossing.
pub const channel_crosser = Genome { counts: [1, 2, 1, 1, 0, 1, 1, 0, 0, 0, 0, 2] }

// These stick a double, a single, and a single that's long enough for The Teacup Leap.
const double_turner = Genome { counts: [2, 2, 0, 0, 2, 2, 2, 2, 0, 1, 0, 0] }
const single_turner = Genome { counts: [1, 0, 0, 0, 1, 0, 2, 2, 0, 0, 0, 0] }
const teacup_leaper = Genome { counts: [1, 1, 2, 1, 1, 0, 1, 0, 0, 0, 0, 0] }

// No two of these have the same genes.
pub const soloists: List<Genome> = [
  moon_jumper,
  pinhead_lander,
  channel_crosser,
  double_turner,
  single_turner,
  teacup_leaper,
]

// Between them, these can do every act. Pip, Dot and Fritz are the three who turn triples.
pub const all_stars = List.filled(3, triple_turner) + List.filled(2, low_spinner) + soloists

test "each of the stars can do the act that it's there for" {
  (genome, act) = each(
    (triple_turner, Act.triple),
    (low_spinner, Act.wheels),
    (moon_jumper, Act.moon),
    (pinhead_lander, Act.pinhead),
    (channel_crosser, Act.channel),
    (double_turner, Act.double),
    (single_turner, Act.twins),
    (teacup_leaper, Act.teacup),
  )
  expect act.stunt().is_met_by(leap(grow(genome, 0), 5))
}

// Two somersaults, 12 to 15 cm high and 20 to 26 cm long.
pub const village_double = Letter {
  day: 3,
  patron: "Mrs. Apple",
  rank: :village,
  somersaults: 2,
  height: 12,
  distance: 20,
}

pub const tumbler = Genome {}.with_copies(:tuck, 2)

// A tumbler passes this when it's fed.
pub const town_single = Letter {
  day: 3,
  patron: "Mayor Tubbs",
  rank: :town,
  somersaults: 1,
  height: 9,
  distance: 16,
}

// Only the circus's own module can set its fields, so this sets them in the saved game, each from
// its JSON. Reading that back also checks it, as the page would.
fn with_fields(circus: Circus, fields: [(Str, Text)]) -> Circus {
  var saved = json.Tree.read_json(json.encode(circus)) else panic("the saved game isn't JSON")
  for (name, value) in fields {
    if saved.get(name) is none { panic("the saved game has no {name}") }
    _ = saved.put(name, json.Tree.read_json(value) else panic("its {name} isn't JSON"))
  }

  json.try_decode<Circus>(saved.json()) else panic("no circus could be like this")
}

pub fn with_purse(circus: Circus, purse: Int) -> Circus {
  with_fields(circus, [("purse", json.encode(purse))])
}

// The same circus on another day, with these letters, commissions and renown in place of its own.
pub fn with_patrons(
  circus: Circus,
  day: Int,
  letters: List<Letter> = [],
  commissions: List<Letter> = [],
  renown: Int = 0,
) -> Circus {
  with_fields(circus, [
    ("day", json.encode(day)),
    ("letters", json.encode(letters)),
    ("commissions", json.encode(commissions)),
    ("renown", json.encode(renown)),
  ])
}

test "with_patrons replaces the letters, commissions and renown that a circus already has" {
  before =
    with_patrons(circus_of([]), 3, letters: [town_single], commissions: [village_double], renown: 1)
  after = with_patrons(before, 4, commissions: [town_single], renown: 2)
  expect after.day == 4 and after.letters == [] and after.commissions == [town_single]
  expect after.renown == 2
}

// A letter that a flea with these genes meets when it's fed.
pub fn letter_for(
  genome: Genome,
  day: Int,
  rank: Rank = :village,
  patron: Str = "Mr. Birch",
) -> Letter {
  jump = leap(grow(genome, 0), 5)
  somersaults = u8(jump.somersaults())
  Letter { day, patron, rank, somersaults, height: jump.height / 10, distance: jump.distance / 10 }
}

// A morning on which the whole troupe has rehearsed once, and so is a drop short of its cue.
pub fn engaged(
  stars: [Genome],
  day: Int,
  commissions: List<Letter>,
  renown: Int = 0,
  purse: Int = 40,
) -> Circus {
  var circus = circus_of(stars, purse: purse)
  _ = circus.rehearse(ids_in_troupe(circus))
  with_patrons(circus, day, commissions: commissions, renown: renown)
}
