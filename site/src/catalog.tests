// Makes every film that a link or a save can name, and holds each one in place.
//
// Links and saves have only a film's number. So if a fingerprint here changes, links that people
// have shared open another film, and their saved seams no longer fit. Mend the change, and don't
// just write down the new fingerprint. To add other films, give them new names.
import codec
import sha256 { Sha256 }
import ./film { Film, make_film }
import ./reels { Length, Reel, last_number }

const batch_size = 111

// All that the puzzle depends on. The colors and the garden are free to be restyled.
fn describe(film: Film) -> Text {
  var text = "{film.reel.code()}\n"
  for camera in film.cameras {
    text.add(
      "{camera.center.x.to_fixed(3)} {camera.center.y.to_fixed(3)} {camera.angle.to_fixed(5)}\n"
    )
  }

  for i, it in film.appearances {
    spot = it.mark.spot
    text.add("{it.who.title} {it.frame} {it.pose.name} {it.mark.is_facing_left} ")
    text.add("{spot.x.to_fixed(3)} {spot.y.to_fixed(3)}\n")
    for span in film.figures[i].silhouette { text.add("{span.row} {span.from} {span.to}\n") }
  }

  for seam in film.solution.list {
    for offset in seam { text.add("{offset} ") }
  }

  text
}

// There's one for each batch of numbers, from 1 up.
fn fingerprints(length: Length) -> List<Text> {
  List.filled_by(last_number / batch_size, batch => {
    var hash = Sha256()
    for number in batch * batch_size + 1..=(batch + 1) * batch_size {
      hash.add(describe(make_film(Reel { length, number })))
    }

    codec.hex(hash.digest()[..6])
  })
}

expect last_number % batch_size == 0

test "every short film is the one that its number has always named" {
  set_time_limit(10m)
  expect fingerprints(:short) == [
    "13bf8c180640", "11e3444d0dd8", "bb2185552b45", "5f1956e86a17", "307a44dfe516",
    "5149814acee7", "c54867839e49", "45cfd0ce5e8c", "c57dfc17619e",
  ]
}

test "every medium film is the one that its number has always named" {
  set_time_limit(10m)
  expect fingerprints(:medium) == [
    "3a47eda0d009", "3d420689105a", "26054fbffb77", "753fa2510c0e", "752cb9ce1b3b",
    "d810e7630413", "661c3d6586c3", "c4ad105eb2ba", "622f8dd439d8",
  ]
}

test "every long film is the one that its number has always named" {
  set_time_limit(10m)
  expect fingerprints(:long) == [
    "a86e6efe63d7", "3a2f82bad911", "52fb8b857454", "be8d45e0bd31", "978dba5155c7",
    "76667ebfdbe2", "387fc16c0733", "18221d71121e", "226ee85377d4",
  ]
}
