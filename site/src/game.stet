// One film, and how far the player has got with it.
import ./camera { Placement }
import ./census { Tally, has_everyone_once, is_all_visible, is_any_visible, tally }
import ./family { Relative }
import ./film { Film }
import ./garden { picture_bounds }
import ./layout { Fit, Layout, fit_of }
import ./seams { Knot, Seams }

pub type Stage = watching | aligning | cutting | finished

pub type Game {
  pub readonly film: Frozen<Film>,
  pub readonly layout: Layout,
  pub readonly seams: Seams,
  is_watching: Bool = true,
}
  claim @layout.pins.size == @film.cameras.size
  claim @seams.count() == @film.reel.seam_count()

pub fn Game.new(take film: Film) -> Game {
  claim identical(result.film, Frozen.of(film)) and result.is_watching and not result.is_begun()
  claim result.seams == Seams.straight(film.reel.seam_count())

  Game {
    layout: Layout(film.cameras.size),
    seams: Seams.straight(film.reel.seam_count()),
    film: Frozen.of(film),
  }
}

pub fn Game.stage(self) -> Stage {
  claim (result == :watching) == @is_watching
  claim (result == :aligning) == (not @is_watching and @layout.pins.has(false))
  claim (result == :finished)
    == (not @is_watching
      and not @layout.pins.has(false)
      and has_everyone_once(@film.figures, @film.reel.family_size(), @seams))

  if @is_watching { return :watching }
  if not @layout.is_complete() { return :aligning }
  if @film.is_finished_by(@seams) { :finished } else { :cutting }
}

// Whether the player has pinned a frame of their own yet.
pub fn Game.is_begun(self) -> Bool { @layout.pins.count(is_pinned => is_pinned) > 1 }

pub fn Game.set_watching(edit self, is_watching: Bool) {
  claim identical(self, Game { ..old self, is_watching })

  @is_watching = is_watching
}

pub fn Game.lay_out(edit self, frame: Int, placement: Placement) {
  claim identical(self, Game { ..old self, layout: @layout }) and @layout.pins == old @layout.pins

  @layout.lay_out(frame, placement)
}

pub fn Game.move_loose(edit self, to: Placement) {
  claim identical(self, Game { ..old self, layout: @layout }) and @layout.pins == old @layout.pins

  @layout.move(to, picture_bounds(@film.reel))
}

pub fn Game.try_to_pin(edit self) -> Bool {
  // The outline turns green just when letting go would pin the frame.
  claim result == ((old self).loose_fit() == :lined_up)
  claim identical(self, Game { ..old self, layout: @layout })
  claim every frame, was_pinned in old @layout.pins {
    @layout.pins[frame] == (was_pinned or (result and (old @layout.loose)?.frame == frame))
  }

  @layout.try_to_pin(@film.cameras)
}

pub fn Game.loose_fit(self) -> Fit? {
  loose = try @layout.loose
  fit_of(loose.placement, @film.cameras[loose.frame])
}

pub fn Game.bend(edit self, seam: Int, knot: Knot, column: Int) {
  require 0 <= seam < @seams.count()
  claim @seams.is_bent_from(old @seams, seam, knot, column)
  claim identical(self, Game { ..old self, seams: @seams })

  @seams.bend(seam, knot, column)
}

// Seams that were made for a film of another length are ignored.
pub fn Game.set_seams(edit self, take seams: Seams) {
  claim @seams == if seams.count() == @film.reel.seam_count() { seams } else { old @seams }
  claim identical(self, Game { ..old self, seams: @seams })

  if seams.count() == @seams.count() { @seams = seams }
}

pub fn Game.tally(self, who: Relative) -> Tally {
  claim result.whole == @film.figures.count(it => it.who == Int(who) and is_all_visible(it, @seams))
  claim result.cut == @film.figures.count(
    it => it.who == Int(who) and is_any_visible(it, @seams) and not is_all_visible(it, @seams)
  )

  tally(@film.figures, Int(who), @seams)
}

// However the player has bent the seams, the picture can still be finished.
pub proof fn is_never_stuck(game: Game) {
  require game.stage() == :cutting
  claim Game { ..game, seams: game.film.solution }.stage() == :finished
}
