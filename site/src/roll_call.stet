// Puts the count into words.
import ./census { Tally, tally }
import ./family { Relative }
import ./film { Film }
import ./game { Game }
import ./seams { Seams }
import ./shapes { whole }

pub type Verdict = once | missing | cut | repeated

pub fn verdict_of(tally: Tally) -> Verdict {
  claim (result == :once) == (tally.whole == 1 and tally.cut == 0)
  claim (result == :repeated) == (tally.whole > 1)
  claim if tally.whole >= 0 and tally.cut >= 0 {
    (result == :missing) == (tally.whole == 0 and tally.cut == 0)
  }

  if tally.is_right() { return :once }
  if tally.whole > 1 { return :repeated }
  if tally.cut > 0 { :cut } else { :missing }
}

// The roll call never leaves a player with everyone right and no print, or the other way round.
pub proof fn the_roll_call_agrees_with_the_ending(game: Game) {
  require game.stage() is :cutting | :finished
  claim (game.stage() == :finished)
    == (every who in game.film.reel.family() { verdict_of(game.tally(who)) == :once })

  family = game.film.reel.family()
  prove every who in 0..family.size {
    Int(family[who]) == who and game.tally(family[who]) == tally(game.film.figures, who, game.seams)
  }

  prove game.film.is_finished_by(game.seams) == (game.stage() == :finished)
}

// The few words under a relative's name.
pub fn caption_of(tally: Tally) -> Text {
  times = match tally.whole {
    0 => return if tally.cut == 0 { "Missing" } else { "Cut" }
    1 => "Once"
    2 => "Twice"
    else => "{tally.whole} times"
  }

  if tally.cut == 0 { times } else { "{times} and a bit" }
}

// A sentence about what's wrong, or none if nothing is.
pub fn complaint_about(who: Relative, tally: Tally) -> Text? {
  match verdict_of(tally) {
    :once => none
    :missing => "{who.title} isn't in the picture."
    :cut if tally.whole == 1 => "There's a spare piece of {who.title}."
    :cut => "A seam goes through {who.title}."
    :repeated => "There are {tally.whole} of {who.title}."
  }
}

// The caption of a finished picture.
pub fn from_left_to_right(film: Film, seams: Seams) -> Text {
  var visible = List<(Int, Str)>()
  for i, it in film.appearances {
    if film.figures[i].showing(seams) == :whole {
      visible.push((whole(it.mark.spot.x), it.who.title))
    }
  }

  var names = visible.sorted().map(((_, name)) => name)
  last = names.pop() else return ""
  "From left: {names.join(", ")} and {last}"
}
