// Labels everyone who is cut or repeated, so that even a sliver can be found. Their places are in
// the page's pixels, since they keep their size at any zoom.
import ./census { Figure, Span, is_all_visible, is_any_visible }
import ./family { Relative }
import ./game { Game }
import ./geometry { Bounds, Point, point }
import ./pull { knot_points }
import ./seams { Seams, shows }
import ./shapes { whole }
import ./zoom { Screen, Zoom }

const label_height = 18.0

// A knot grows to this radius under the pointer.
const knot_radius = 9.0

// Labels keep this far from the edge of the screen, and if they can, from people and each other.
const gap = 2.0

// They keep this far from every tip, which leaves the tails long enough to see.
const tip_room = 7.0

// The places that are tried are this far apart.
const step = 7.0

// A label goes this much farther to keep off a person, or to keep its tail clear of the others.
const detour = 30.0

pub type Trouble = cut | repeated(copies: Int)

pub fn words_for(who: Relative, trouble: Trouble) -> Text {
  match trouble {
    :cut => "{who.title} cut"
    :repeated(copies) => "{who.title} ×{copies}"
  }
}

// `figure` is an index into the film's, and `tip` is where the label's tail points.
pub data Remark { figure: Int, who: Relative, trouble: Trouble, tip: Point }
pub data Label { remark: Remark, box: Bounds }

fn trouble_with(game: Game, figure: Figure, who: Relative) -> Trouble? {
  spec copies = game.film.figures.count(it => it.who == Int(who) and is_all_visible(it, game.seams))
  claim (result == :cut)
    == (is_any_visible(figure, game.seams) and not is_all_visible(figure, game.seams))
  claim (result == :repeated(game.tally(who).whole))
    == (is_all_visible(figure, game.seams) and copies > 1)

  match figure.showing(game.seams) {
    :cut => :cut
    :whole if game.tally(who).whole > 1 => :repeated(game.tally(who).whole)
    else => none
  }
}

// The runs of a figure's cells that the seams leave visible, between two columns.
fn visible_runs(figure: Figure, seams: Seams, first: Int, last: Int) -> List<Span> {
  require 0 <= figure.frame <= seams.count()
  claim every run in result {
    (any span in figure.silhouette {
      span.row == run.row and span.from <= run.from and run.to <= span.to
    }) and (every column in run.from..run.to { shows(seams, figure.frame, column, run.row) })
  }

  var runs = List<Span>()
  for span in figure.silhouette {
    (left, right) = seams.band(figure.frame, span.row)
    (from, to) = (max(max(span.from, left), first), min(min(span.to, right), last))
    if from < to { runs.push(Span { row: span.row, from, to }) }
  }

  runs
}

// A run of a figure's cells, as it lies on the screen.
data Stretch { left: Point, right: Point, cells: Int }

fn Stretch.middle(self) -> Point { @left.toward(@right, 0.5) }

fn stretches_of(figure: Figure, seams: Seams, zoom: Zoom, screen: Screen) -> List<Stretch> {
  first = whole(zoom.to_picture(point(0.0, 0.0), screen).x.ceil())
  last = whole(zoom.to_picture(point(screen.width, 0.0), screen).x.floor())
  visible_runs(figure, seams, first, last)
    .map(run => {
      ends = [run.from, run.to].map(x => zoom.to_screen(point(F64(x), F64(run.row) + 0.5), screen))
      Stretch { left: ends[0], right: ends[1], cells: run.to - run.from }
    })
    .filter(it => 0.0 <= it.left.y <= screen.height)
}

// The highest stretch that isn't covered, and is wide enough to show beside a seam, or else the
// nearest thing to that.
fn tip_on(stretches: [Stretch], controls: [Bounds]) -> Point? {
  stretches
    .min_by(it => {
      is_covered = controls.any(control => control.holds(it.middle()))
      (is_covered, -min(it.cells, 10))
    })
    ?.middle()
}

fn around(middle: Point, radius: F64) -> Bounds { Bounds.around([middle]).grown(radius) }

// The labels of those who are on the screen. `buttons` is the part of it that has controls over it.
pub fn labels_for(
  game: Game,
  zoom: Zoom,
  screen: Screen,
  buttons: Bounds,
  width_of: fn(Relative) -> F64,
) -> List<Label> {
  var controls: List<Bounds> = [buttons]
  for seam in 0..game.seams.count() {
    for knot in knot_points(game.seams, seam) {
      controls.push(around(zoom.to_screen(knot, screen), knot_radius))
    }
  }

  var wanted = List<(Remark, F64)>(), people = List<Bounds>()
  for i, figure in game.film.figures {
    stretches = stretches_of(figure, game.seams, zoom, screen)
    tip = tip_on(stretches, controls) else continue
    people.push(Bounds.around(stretches.flat_map(it => [it.left, it.right])))
    who = game.film.appearances[i].who
    trouble = trouble_with(game, figure, who) else continue
    wanted.push((Remark { figure: i, who, trouble, tip }, width_of(who)))
  }

  obstacles = controls + wanted.map(((remark, _)) => around(remark.tip, tip_room))
  Room { view: screen.bounds().grown(-gap), obstacles, people }.arrange(wanted)
}

// Where labels may go, what they mustn't cover, and whom they had better not.
data Room { view: Bounds, obstacles: List<Bounds>, people: List<Bounds> }

fn Room.is_free(self, box: Bounds, others: [Label]) -> Bool {
  @view.contains(box)
    and not @obstacles.any(it => box.overlaps(it))
    and not others.any(it => box.overlaps(it.box))
}

// Finds each remark a box of its width. One is left out only if the screen has no room for it.
fn Room.arrange(self, wanted: [(Remark, F64)]) -> List<Label> {
  claim every i, label in result {
    @view.contains(label.box)
      and (every obstacle in @obstacles { not label.box.overlaps(obstacle) })
      and (every other in result[..i] { not label.box.overlaps(other.box) })
  }

  var labels = List<Label>()
  for (remark, width) in wanted {
    if @best_label(remark, width, labels) is some(label) { labels.push(label) }
  }

  labels
}

fn Room.best_label(self, remark: Remark, width: F64, others: [Label]) -> Label? {
  claim if result is some(label) { @is_free(label.box, others) }

  var best: Label? = none, least_cost = F64.infinity()
  for ring in 1..=whole(max(@view.width(), @view.height()) / step) {
    if F64(ring) * step >= least_cost { break }
    for box in boxes_around(remark.tip, width, ring) {
      if not @is_free(box, others) { continue }
      label = Label { remark, box }
      cost = @cost_of(label, others)
      if cost < least_cost { (best, least_cost) = (some(label), cost) }
    }
  }

  best
}

// Boxes on all sides of the tip, whose nearest edge is so many steps from it.
fn boxes_around(tip: Point, width: F64, ring: Int) -> List<Bounds> {
  (across, down) = (whole(width / 2.0 / step) + ring, whole(label_height / 2.0 / step) + ring)
  var steps = List<(Int, Int)>()
  for x in -across..=across { steps.extend([(x, -down), (x, down)]) }
  for y in 1 - down..down { steps.extend([(-across, y), (across, y)]) }
  steps.map(((x, y)) => {
    corner = tip.moved(F64(x) * step - width / 2.0, F64(y) * step - label_height / 2.0)
    Bounds.around([corner, corner.moved(width, label_height)])
  })
}

// The best place is near the tip, centered above it, and in nobody's way.
fn Room.cost_of(self, label: Label, others: [Label]) -> F64 {
  (tip, tail, box) = (label.remark.tip, label.reach(), label.box.grown(gap))
  muddles = @people.count(it => box.overlaps(it))
    + @obstacles.count(it => tail.overlaps(it.grown(-gap)) and not it.holds(tip))
    + others.count(it => box.overlaps(it.box) or box.overlaps(it.reach()) or tail.overlaps(it.box))
  off_center = box.center().distance_to(tip.moved(0.0, -label_height))
  label.root().distance_to(tip) + off_center / 5.0 + detour * F64(muddles)
}

// The tail grows from the nearest point along the middle of the label.
fn Label.root(self) -> Point {
  inner = @box.grown(-label_height / 2.0)
  point(max(inner.left, min(@remark.tip.x, inner.right)), inner.top)
}

// The bounds of the tail.
fn Label.reach(self) -> Bounds { Bounds.around([@root(), @remark.tip]) }

// A thin wedge, which starts with its tip. It ends in a point, so that it doesn't hide a sliver.
pub fn Label.tail(self) -> List<Point> {
  aside = point(0.0, 4.5).turned(@root().angle_to(@remark.tip))
  [@remark.tip, @root().plus(aside), @root().minus(aside)]
}
