import ./film { make_film }
import ./pictures { all_pictures }
import ./reels { Reel }

test "following the hints finds every picture in turn, starting with the maker's" {
  film = make_film(Reel { length: :long, number: 53 })
  all = all_pictures(film)
  var found = Pictures()
  for count in 0..10 {
    collection = Collection(all, found)
    expect collection.count_in_words() == "Found {count} of 10 pictures"
    hinted = collection.hinted(film)
    expect film.is_finished_by(hinted) and (hinted == film.solution) == (count == 0)
    found[picture_of(hinted, film)] = hinted
  }

  expect Collection(all, found).count_in_words() == "Found 10 of 10 pictures"
  expect Collection(all, found).hinted(film) == film.solution
}

test "the hints are the maker's own seams whenever that picture is missing" {
  for number in 1..=30 {
    film = make_film(Reel { length: :short, number })
    all = all_pictures(film)
    others = all.filter((picture, _) => picture != picture_of(film.solution, film))
    expect Collection(all, others).hinted(film) == film.solution
  }
}
