// The maker, which only offers a film once it has checked that the picture can be finished.
import random { Rng }
import ./camera { Placement, shaky_aim }
import ./census { Figure, has_everyone_once, is_finished, tally }
import ./reels { Reel }
import ./seams { Seams }
import ./shapes { silhouette_of }
import ./staging { Appearance, Proposal, propose }
import ./straight { can_finish_straight, has_straight_solution }

const most_attempts = 2000

// `figures` has the cells that each of the `appearances` covers, in the same order.
pub type Film {
  pub readonly reel: Reel,
  pub readonly cameras: List<Placement>,
  pub readonly appearances: List<Appearance>,
  pub readonly figures: List<Figure>,
  pub readonly solution: Seams,
}
  claim @cameras.size == @reel.length.frame_count and @solution.count() == @reel.seam_count()
  claim has_everyone_once(@figures, @reel.family_size(), @solution)
  // Everyone who is painted is one of the family, and has a figure that's counted under their name.
  // It's the silhouette of the very shapes that are painted.
  claim @figures.size == @appearances.size
  claim every i, it in @appearances {
    Int(it.who) < @reel.family_size()
      and 0 <= it.frame < @cameras.size
      and is_figure_of(@figures[i], it)
  }
  // No frame is a group portrait already, and nobody is in two places at one moment.
  claim every frame in 0..@cameras.size { lacks_someone(@appearances, @reel.family_size(), frame) }
  claim has_nobody_twice_in_a_frame(@appearances)
  // The player is never handed a picture that's finished already.
  claim not has_everyone_once(@figures, @reel.family_size(), Seams.straight(@reel.seam_count()))
  // Nor can it be finished with seams that all run straight down, wherever they are.
  claim not can_finish_straight(@figures, @reel.family_size(), @reel.seam_count())
  // Nobody who is counted as visible is really hidden behind someone else.
  claim every a in 0..@figures.size {
    every b in 0..a { are_apart(@figures[a], @figures[b]) }
  }

pub fn make_film(reel: Reel) -> Film {
  claim result.reel == reel

  var rng = random.new(reel.seed())
  var cameras = List<Placement>()
  for frame in 0..reel.length.frame_count { cameras.push(shaky_aim(edit rng, frame)) }
  for _ in 0..most_attempts {
    proposal = propose(edit rng, reel) else continue
    if not catches_everyone_twice(reel, proposal) { continue }
    if checked(reel, cameras, proposal) is some(film) { return film }
  }

  panic("no proposal for this reel passed the checks")
}

spec fn is_figure_of(figure: Figure, appearance: Appearance) -> Bool {
  figure.who == Int(appearance.who)
    and figure.frame == appearance.frame
    and silhouette_of(appearance.shapes()) == figure.silhouette
}

fn figures_of(proposal: Proposal) -> List<Figure>? {
  claim if result is some(found) {
    found.size == proposal.appearances.size
      and (every i, it in proposal.appearances { is_figure_of(found[i], it) })
  }

  var figures = List<Figure>()
  for it in proposal.appearances {
    silhouette = try silhouette_of(it.shapes())
    figures.push(Figure { who: Int(it.who), frame: it.frame, silhouette })
  }

  figures
}

// This is the only place where a Film is made.
fn checked(reel: Reel, cameras: [Placement], proposal: Proposal) -> Film? {
  require cameras.size == reel.length.frame_count

  if not is_cast_properly(reel, proposal.appearances) { return none }
  figures = try figures_of(proposal)
  if proposal.seams.count() != reel.seam_count() { return none }
  if not starts_in_a_muddle(reel, figures) { return none }
  if has_straight_solution(figures, reel.family_size(), reel.seam_count()) { return none }
  if not is_finished(figures, reel.family_size(), proposal.seams) { return none }
  if not are_all_apart(figures) { return none }
  Film { reel, cameras, appearances: proposal.appearances, figures, solution: proposal.seams }
}

spec fn lacks_someone(appearances: [Appearance], family_size: Int, frame: Int) -> Bool {
  any who in 0..family_size {
    every it in appearances { it.frame != frame or Int(it.who) != who }
  }
}

spec fn has_nobody_twice_in_a_frame(appearances: [Appearance]) -> Bool {
  every a, one in appearances {
    every other in appearances[..a] { one.frame != other.frame or one.who != other.who }
  }
}

// Each frame has some of the family, once each, and nobody else.
fn is_cast_properly(reel: Reel, appearances: [Appearance]) -> Bool {
  claim if result {
    has_nobody_twice_in_a_frame(appearances)
      and (every it in appearances {
        Int(it.who) < reel.family_size() and 0 <= it.frame < reel.length.frame_count
      })
      and (every frame in 0..reel.length.frame_count {
        lacks_someone(appearances, reel.family_size(), frame)
      })
  }

  frame_count = reel.length.frame_count
  for a, it in appearances {
    if Int(it.who) >= reel.family_size() or not (0 <= it.frame < frame_count) { return false }
    if appearances[..a].any(other => other.frame == it.frame and other.who == it.who) {
      return false
    }
  }

  for frame in 0..frame_count {
    if reel.family().all(who => appearances.any(it => it.frame == frame and it.who == who)) {
      return false
    }
  }

  true
}

fn are_all_apart(figures: [Figure]) -> Bool {
  claim result == (every a in 0..figures.size {
    every b in 0..a { are_apart(figures[a], figures[b]) }
  })

  for a in 0..figures.size {
    for b in 0..a {
      if not are_apart(figures[a], figures[b]) { return false }
    }
  }

  true
}

spec fn share_a_cell(a: Figure, b: Figure) -> Bool {
  any one in a.silhouette {
    any other in b.silhouette {
      one.row == other.row and (any column in one.from..one.to { other.from <= column < other.to })
    }
  }
}

fn are_apart(a: Figure, b: Figure) -> Bool {
  claim result == (a.frame != b.frame or not share_a_cell(a, b))

  a.frame != b.frame
    or a.silhouette.all(
      one => b.silhouette.all(
        other => one.row != other.row or one.to <= other.from or other.to <= one.from
      )
    )
}

fn catches_everyone_twice(reel: Reel, proposal: Proposal) -> Bool {
  reel.family().all(who => proposal.appearances.count(it => it.who == who) >= 2)
}

// At least half of the family start out wrong, and somebody is doubled.
fn starts_in_a_muddle(reel: Reel, figures: [Figure]) -> Bool {
  start = Seams.straight(reel.seam_count())
  tallies = reel.family().map(who => tally(figures, Int(who), start))
  tallies.count(it => it.is_right()) <= reel.family_size() / 2 and tallies.any(it => it.whole > 1)
}

pub fn Film.is_finished_by(self, seams: Seams) -> Bool {
  claim result == has_everyone_once(@figures, @reel.family_size(), seams)

  is_finished(@figures, @reel.family_size(), seams)
}
