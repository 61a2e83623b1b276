import ./census { Tally }
import ./family { Relative }
import ./geometry { point }
import ./reels { Length, first_reel }
import ./staging { Mark }

test "a reel gives a film that its solution finishes" {
  for length in Length.all {
    for number in 1..=5 {
      film = make_film(Reel { length, number })
      expect film.cameras.size == length.frame_count
      expect film.is_finished_by(film.solution)
    }
  }
}

test "the same reel gives the same film, and the next reel another" {
  reel = Reel { length: :short, number: 7 }
  expect make_film(reel).appearances == make_film(reel).appearances
  expect make_film(reel).appearances != make_film(Reel { ..reel, number: 8 }).appearances
}

test "the maker turns down a proposal that lacks someone, or hides one person behind another" {
  film = make_film(Reel { length: :short, number: 7 })
  good = Proposal { appearances: film.appearances, seams: film.solution }
  expect checked(film.reel, film.cameras, good) is not none

  without_dog = Proposal { ..good, appearances: good.appearances.filter(it => it.who != :dog) }
  expect checked(film.reel, film.cameras, without_dog) is none

  // This one is outside the picture, so only the overlap is wrong. The last frame lacks Dad, Mom
  // and Grandma.
  mark = Mark { spot: point(-200.0, 300.0), is_facing_left: false }
  aside = Appearance { who: :dad, frame: 2, mark, pose: :standing }
  expect checked(film.reel, film.cameras, Proposal {
    ..good,
    appearances: good.appearances + [aside],
  }) is not none

  crowded = good.appearances + [aside, Appearance { ..aside, who: :mom }]
  expect checked(film.reel, film.cameras, Proposal { ..good, appearances: crowded }) is none
}

// They're added to the first frame, apart and outside the picture, so that they change no count.
fn accepts_bystanders(film: Film, bystanders: [Relative]) -> Bool {
  var appearances = film.appearances
  for i, who in bystanders {
    mark = Mark { spot: point(-200.0 * F64(i + 1), 300.0), is_facing_left: false }
    appearances.push(Appearance { who, frame: 0, mark, pose: :standing })
  }

  checked(film.reel, film.cameras, Proposal { appearances, seams: film.solution }) is not none
}

test "the maker turns down a frame with the whole family, a stranger, or someone in it twice" {
  film = make_film(Reel { length: :short, number: 7 })
  in_shot = film.appearances.filter(it => it.frame == 0).map(it => it.who)
  absent = film.reel.family().filter(who => not in_shot.has(who))
  expect accepts_bystanders(film, absent[1..])
  expect not accepts_bystanders(film, absent)
  expect not accepts_bystanders(film, [:toddler])
  expect not accepts_bystanders(film, in_shot[..1])
}

// A proposal that passes every check but the one for straight seams.
fn too_easy(reel: Reel) -> Proposal {
  var rng = random.new(reel.seed())
  loop {
    proposal = propose(edit rng, reel) else continue
    figures = figures_of(proposal) else continue
    if starts_in_a_muddle(reel, figures)
        and is_finished(figures, reel.family_size(), proposal.seams)
        and are_all_apart(figures)
        and has_straight_solution(figures, reel.family_size(), reel.seam_count()) {
      return proposal
    }
  }
}

test "the maker turns down a proposal of any length that straight seams would finish" {
  for length in Length.all {
    reel = Reel { length, number: 1 }
    expect checked(reel, make_film(reel).cameras, too_easy(reel)) is none
  }
}

test "the first film starts with two grandmothers and half a dog" {
  figures = make_film(first_reel).figures
  expect tally(figures, Int(Relative.grandma), Seams.straight(2)) == Tally { whole: 2, cut: 0 }
  expect tally(figures, Int(Relative.dog), Seams.straight(2)) == Tally { whole: 0, cut: 1 }
}
