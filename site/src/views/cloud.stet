// The cloud of measurements, where each flea is a dot that can be picked.
import browser
import ./aim { Sights }
import ../game
import ../paint/chart { Measure, chart_for }
import ../paint/figure { look_of }
import ../paint/pen { Pen, at, sharpness }
import ../paint/scatter { Dot }
import ../paint/target { measures_for }
import ../rules/flea { Flea }
import ../rules/jump { Jump }
import ../rules/names { name_of }

// A pointer this near to a dot is on it.
const reach = 18.0

var across = Measure.turns
var up = Measure.poise

// The measures to go back to when the aiming stops.
var measures_before: (Measure, Measure)? = none
var hovered: Size? = none
var context: Pen? = none

live measurements = game.current.fleas.filter_map(flea => flea.measurement())
live stunt = game.target.map(target => target.stunt())
live nearest_jump = if game.nearest is some(it) { [it.jump] } else { List<Jump>() }
live plot = chart_for(@across, @up, @measurements + game.prospects + @nearest_jump, target: @stunt)
live prospects = game.prospects.map(jump => @plot.place_of(jump))
live dots = game.current.fleas.filter_map(flea => dot_for(flea))

// The dots that can be picked, from left to right.
live troupe_dots = @dots.filter(dot => not dot.is_retired).sorted_by(dot => dot.point.x)
live position = @troupe_dots.find_where(dot => dot.flea == game.chosen.id)

fn dot_for(flea: Flea) -> Dot? {
  Dot {
    flea: flea.id,
    name: name_of(flea.id),
    point: @plot.place_of(try flea.measurement()),
    look: look_of(flea),
    is_rare: not flea.genome.is_ordinary(),
    is_retired: flea.is_retired,
    is_parent: game.is_parent(flea.id),
  }
}

task turn_to_the_target {
  restart on @stunt

  if @stunt is some(stunt) {
    @measures_before = @measures_before else (@across, @up)
    (@across, @up) = measures_for(stunt)
  } else if @measures_before.take() is some(before) {
    (@across, @up) = before
  }
}

task repaint {
  restart on @context, @plot, @dots, @prospects, @hovered, game.chosen.id, @stunt, game.nearest

  if @context is some(it) { paint(it) }
}

fn paint(it: Pen) {
  pen.start(it, chart.frame)
  scatter.paint_paper(it, @plot)
  if @stunt is some(stunt) { scatter.paint_target(it, @plot, stunt) }
  scatter.paint_pattern(it, @dots)
  scatter.paint_prospects(it, @prospects)
  if game.nearest is some(nearest)
      and @dots.first_where(dot => dot.flea == nearest.flea) is some(dot) {
    scatter.paint_nearest(it, dot.point, @plot.place_of(nearest.jump))
  }

  scatter.paint_dots(it, @dots)
  for dot in @dots {
    if dot.flea == game.chosen.id or @hovered == dot.flea { scatter.paint_name(it, dot) }
  }
}

fn flea_under(event: PointerEvent) -> Size? {
  scale = chart.frame.width / event.width
  pointer = at(event.x * scale, event.y * scale)
  nearest = try @troupe_dots.min_by(dot => dot.point.distance_to(pointer))
  if nearest.point.distance_to(pointer) <= reach { nearest.flea } else { none }
}

fn step(by: Int) {
  if @troupe_dots.is_empty() { return }
  to = @position.map(i => (i + by).floor_mod(@troupe_dots.size)) else 0
  game.choose(@troupe_dots[to].flea)
}

pub view Cloud() {
  <section class="panel cloud" id="measurements" aria-label="Measurements">
    <header>
      <MeasureChoice label="Up the side" measure={edit @up}/>
      <span>"against"</span>
      <MeasureChoice label="Along the bottom" measure={edit @across}/>
    </header>
    <div class="plot">
      <canvas
        id="cloud"
        width={(chart.frame.width * sharpness).to_int_clamped()}
        height={(chart.frame.height * sharpness).to_int_clamped()}
        role="slider"
        aria-label="The measured fleas, from left to right. Enter picks a parent."
        aria-valuemax={max(@troupe_dots.size - 1, 0)}
        aria-valuenow={@position else 0}
        aria-valuetext={name_of(game.chosen.id)}
        tabindex="0"
        class.pointing={@hovered is not none}
        on.mount={@context = element.get_context("2d")}
        on.pointermove={@hovered = flea_under(event)}
        on.pointerleave={@hovered = none}
        on.click={if flea_under(event) is some(id) { game.study_then_pick(id) }}
        on.keydown.left.prevent={step(-1)}
        on.keydown.enter={game.study_then_pick(game.chosen.id)}
        on.keydown.right.prevent={step(1)}
      ></canvas>
      if @dots.is_empty() {
        <p class="notice">"Each flea gets a dot here once it has rehearsed."</p>
      }
    </div>
    <ul class="legend">
      if @across == :turns and @up == :poise {
        <li><i class="wedge"></i>"sticks the landing"</li>
      }
      if @stunt is not none {
        <li><i class="target"></i>"target"</li>
        <li><b class="cross">"✕"</b>"nearest jump"</li>
      }
      <li><i class="pattern"></i>"family pattern"</li>
      <li>"★ rare"</li>
      if @prospects.is_empty() {
        <li><i class="speck"></i>"retired"</li>
      } else {
        <li><i class="speck prospect"></i>"likely children"</li>
      }
    </ul>
    if game.target is some(target) { <Sights target={target}/> }
  </section>
}

view MeasureChoice(label: Str, edit measure: Measure) {
  <select aria-label={label} value={edit @measure}>
    for choice in Measure.all {
      <option value={choice.name}>"{choice.title}{choice.unit}"</option>
    }
  </select>
}
