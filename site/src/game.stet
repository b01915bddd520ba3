// The page's state: the saved circus, and what the owner is looking at.
import storage
import widgets/dialog
import widgets/toasts
import ./rules/acts { Act }
import ./rules/aim
import ./rules/bookings { Booking }
import ./rules/circus { Attempt, Circus, Show, clutch_size }
import ./rules/flea { Flea, FleaId }
import ./rules/forecast
import ./rules/jump { Jump, full_energy }
import ./rules/letters { Letter }
import ./words

// What's going on in the ring. A study is of the chosen flea's record at some level of energy.
pub type Scene = lineup | troupe(List<Attempt>) | study(energy: Int) | hatching(List<Flea>)

var first_seed = new_seed()
live saved = storage.slot("circus", Circus(@first_seed), on.outside_change: clear_the_ring())

pub live current = @saved.value
pub live is_save_damaged = @saved.is_unreadable
pub live troupe = @current.troupe()
pub live beginners = @troupe.filter(flea => flea.records.is_empty())
pub live spare_leavers = @current.spare_leavers()
pub live cast = @current.cast()
pub live bill = @current.running_order(@cast)
pub live off_cue = @cast.filter(part => not @current.is_on_cue(part))

// Until the owner chooses a flea, it's the oldest that hasn't retired.
var chosen_id: FleaId? = none

pub live chosen: Flea =
  @current.fleas.get(@chosen_id else @troupe.first()?.id else 0) else @current.fleas[0]

pub live parents = @current.parents.map(id => @current.fleas[id])

pub live prospects: List<Jump> = match @parents {
  [first, second] => forecast.imagine(first.genome, second.genome)
  else => []
}

// What the owner is aiming at. An unsigned letter counts as the commission that it would be.
var aimed_at: Booking? = none
pub live target = if @aimed_at is some(booking) and is_on_offer(booking) { @aimed_at } else { none }

pub live nearest = if @target is some(booking) {
  aim.nearest(booking.stunt(), @troupe)
} else {
  none
}

// The show that's being watched, if it's evening.
pub var show: Show? = none

pub var scene = Scene.lineup

// This goes up whenever a scene starts, even if it's the same one again.
pub var scene_number = 0

fn new_seed() -> u32 { u32(Random.below(1_000_000_000)) }

fn start_scene(next: Scene) {
  @scene = next
  @scene_number += 1
}

// What's being watched may be about fleas that are no longer there.
fn clear_the_ring() {
  leave_show()
  start_scene(:lineup)
}

pub action start_over() {
  skip if running

  is_sure = await dialog.confirm(
    "Start a new circus?",
    detail: "This dynasty and all its records will be gone for good.",
    accept: "Start afresh",
    decline: "Keep this one",
    is_destructive: true,
  )
  if is_sure { replace_the_circus() }
}

// This is public only so that app.stet can claim when it's called.
pub fn replace_the_circus() {
  @saved.set(Circus(new_seed()))
  @chosen_id = none
  @aimed_at = none
  clear_the_ring()
}

pub fn choose(id: FleaId, energy: Int = full_energy) {
  @chosen_id = id
  start_scene(:study(energy))
}

// The first click on a flea studies it, and the next picks it as a parent, or unpicks it.
pub fn study_then_pick(id: FleaId) {
  if id == @chosen.id and @scene is :study(_) { pick_or_unpick(id) } else { choose(id) }
}

fn is_on_offer(booking: Booking) -> Bool {
  @current.can_book(booking) or (booking is :commission(letter) and @current.letters.has(letter))
}

pub fn aim_at(take booking: Booking?) { @aimed_at = booking }

pub fn is_parent(id: FleaId) -> Bool { @current.parents.has(id) }

pub fn pick_or_unpick(id: FleaId) {
  is_picked = not is_parent(id)
  @saved.change(it => it.set_parent(id, is_picked))
}

pub fn rehearse_everyone() { start_scene(:troupe(rehearse(@troupe))) }

pub fn rehearse_beginners() { start_scene(:troupe(rehearse(@beginners))) }

pub fn rehearse_chosen() {
  for attempt in rehearse([@chosen]) { choose(attempt.flea, energy: attempt.jump.energy) }
}

fn rehearse(take fleas: List<Flea>) -> List<Attempt> {
  closed = Act.all.filter(act => not @current.is_open(act))
  attempts = @saved.change(it => it.rehearse(fleas.map(flea => flea.id)))
  for act in closed {
    if @current.is_open(act) and act.opening() is :by_rare_gene(gene) {
      toasts.show(
        "A rare {gene.title} flea opens a new act: {act.title}!",
        kind: :success,
        duration: 8s,
      )
    }
  }

  attempts
}

pub fn feed(id: FleaId) { _ = @saved.change(it => it.feed(id)) }

pub fn feast() { @saved.change(it => it.feast()) }

pub fn ready_the_cast() { @saved.change(it => it.ready_the_cast()) }

pub fn set_kept(id: FleaId, is_kept: Bool) { @saved.change(it => it.set_kept(id, is_kept)) }

pub fn start_show() {
  if @show is not none { return }
  @show = @saved.change(it => it.hold_show())
  start_scene(:lineup)
}

// The dialog would give the focus back to the button that starts a show, where one key too many
// would spend another day.
pub fn leave_show() {
  if @show is none { return }
  @show = none
  Window.focus("bill-heading")
}

// A purchase can't be made again for this long, so that a double click buys only one.
const purchase_pause = 1s

pub action breed() {
  skip if running

  [first, second] = @current.parents else return
  @saved.change(it => it.breed(first, second)) catch _ { return report_refusal() }
  start_scene(:hatching(@current.fleas[@current.fleas.size - clutch_size..]))
  await sleep(purchase_pause)
}

pub action hire_stray() {
  skip if running

  @saved.change(it => it.hire_stray()) catch _ { return report_refusal() }
  choose(@current.fleas.size - 1)
  await sleep(purchase_pause)
}

pub action retire_look_alikes() {
  skip if running

  (named, seed) = (@spare_leavers, @current.seed)
  is_sure = await dialog.confirm(
    "Retire {named.size.with_noun("look-alike")}?",
    detail: "{words.names(named)} will retire for good, and stay in the books.",
    accept: "Retire",
    decline: "Not now",
    is_destructive: true,
  )
  if not is_sure { return }

  // Another tab may have started a new circus, where other fleas have the same numbers.
  @saved.change(it => if it.seed == seed { it.retire_look_alikes(named) })
  start_scene(:lineup)

  // The button that had the focus is usually off now, so it can't take it back.
  Window.focus("nursery")
}

pub action sign(letter: Letter) {
  skip if running

  @saved.change(it => it.sign(letter)) catch why {
    return toasts.show(words.obstacle(why, letter), kind: :warning)
  }

  await sleep(purchase_pause)
}

// The buttons are off whenever a purchase would be refused, unless another tab has just got in
// first.
fn report_refusal() {
  toasts.show("The circus has changed, and that can't be done now.", kind: :warning)
}
