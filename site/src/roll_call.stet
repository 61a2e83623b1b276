// Puts the count into words.
import ./census { Tally, is_all_visible, tally }
import ./family { Relative }
import ./game { Game }
import ./shapes { whole }
import ./staging { Appearance }

pub type Verdict = once | missing | cut | repeated

pub fn verdict_of(tally: Tally) -> Verdict {
  claim (result == :once) == (tally.whole == 1 and tally.cut == 0)
  claim (result == :repeated) == (tally.whole > 1)
  claim if tally.whole >= 0 and tally.cut >= 0 {
    (result == :missing) == (tally.whole == 0 and tally.cut == 0)
  }

  if tally.is_right() { return :once }
  if tally.whole > 1 { return :repeated }
  if tally.cut > 0 { :cut } else { :missing }
}

// The roll call never leaves a player with everyone right and no print, or the other way round.
pub proof fn the_roll_call_agrees_with_the_ending(game: Game) {
  require game.stage() is :cutting | :finished
  claim (game.stage() == :finished)
    == (every who in game.film.reel.family() { verdict_of(game.tally(who)) == :once })

  family = game.film.reel.family()
  prove every who in 0..family.size {
    Int(family[who]) == who and game.tally(family[who]) == tally(game.film.figures, who, game.seams)
  }
}

// The few words under a relative's name.
pub fn caption_of(tally: Tally) -> Text {
  times = match tally.whole {
    0 => return if tally.cut == 0 { "Missing" } else { "Cut" }
    1 => "Once"
    2 => "Twice"
    else => "{tally.whole} times"
  }

  if tally.cut == 0 { times } else { "{times} and a bit" }
}

// A sentence about what's wrong, or none if nothing is.
pub fn complaint_about(who: Relative, tally: Tally) -> Text? {
  match verdict_of(tally) {
    :once => none
    :missing => "{who.title} isn't in the picture."
    :cut if tally.whole == 1 => "There's a spare piece of {who.title}."
    :cut => "A seam goes through {who.title}."
    :repeated => "There are {tally.whole} of {who.title}."
  }
}

// A relative who can be seen, and the column that they stand in.
data Place { column: Int, who: Relative }

fn place_of(appearance: Appearance) -> Place {
  Place { column: whole(appearance.mark.spot.x), who: appearance.who }
}

// A film may have several finished pictures, so this has to go by the player's own seams.
fn line_up(game: Game) -> List<Place> {
  spec appearances = game.film.appearances
  claim every place in result {
    any i in 0..appearances.size {
      place == place_of(appearances[i]) and is_all_visible(game.film.figures[i], game.seams)
    }
  }

  claim every who: Relative {
    result.count(place => place.who == who) == game.tally(who).whole
  }

  claim every i in 1..result.size { result[i - 1].column <= result[i].column }

  var places = List<Place>()
  for i, it in game.film.appearances {
    invariant every who: Relative {
      places.count(place => place.who == who) == game.film.figures[..i].count(
        figure => figure.who == Int(who) and is_all_visible(figure, game.seams)
      )
    }

    if game.film.figures[i].showing(game.seams) == :whole { places.push(place_of(it)) }
  }

  places.sort_by(place => (place.column, place.who.title))
  places
}

// The caption of a finished picture.
pub fn from_left_to_right(game: Game) -> Text {
  var names = line_up(game).map(place => place.who.title)
  last = names.pop() else return ""
  "From left: {names.join(", ")} and {last}"
}
