import ./film { make_film }
import ./pictures { all_pictures }

test "a stamp's words and its file's name have the film's length and number, then the picture's" {
  stamps = [
    Stamp { reel: Reel { length: :short, number: 55 }, number: 2 },
    Stamp { reel: Reel { length: :medium, number: 7 }, number: 1 },
    Stamp { reel: Reel { length: :long, number: 565 }, number: 16 },
  ]

  expect stamps.map(it => it.words()) == ["SHORT 55-2", "MEDIUM 7-1", "LONG 565-16"]
  expect stamps.map(it => it.file_name())
    == ["picnic-short-55-2.png", "picnic-medium-7-1.png", "picnic-long-565-16.png"]
}

test "pictures are numbered as they're found, before they're saved and after, with any seams" {
  var game = Game(make_film(Reel { length: :long, number: 565 })), found = Pictures()
  cuts = all_pictures(game.film).values().reversed()
  expect cuts.size == 16
  for i, cut in cuts {
    game.set_seams(cut)
    expect stamp_of(game, found).number == i + 1
    found[picture_of(cut, game.film)] = cut
  }

  // The top knots are up in the sky, so moving one changes the seams and not the picture.
  for i, cut in cuts {
    var other = copy cut
    other.list[0][0] = (cut.list[0][0] + 50) % 280
    game.set_seams(other)
    expect stamp_of(game, found) == Stamp { reel: game.film.reel, number: i + 1 }
  }
}
