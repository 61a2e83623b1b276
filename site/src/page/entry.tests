import test_tabs { BrowserTab, css }
import ./likeness { difference, portrait_of }
import ./player { album_of, resume }
import ./samples { first_of_20, short_20 }

with test_tabs

// Whether a picture in the album has the people whom these seams show, and nobody else. It looks at
// the middle of each figure's body, and at the ground behind each that's hidden.
fn is_picture_of(tab: BrowserTab, place: Int, film: Film, seams: Seams) -> Bool {
  target = css(".mount:nth-child({place}) canvas")
  (box, portrait) = (tab.bounding_box(target), portrait_of(film, seams))
  var compared = 0
  for it in film.appearances {
    for up in 20..70 by 4 {
      spot = it.mark.spot.moved(0.0, -F64(up))
      want = portrait.plain_color(spot, 6.0) else continue
      (x, y) = (spot.x / F64(seams.picture_width()), spot.y / 440.0)
      if difference(tab.color_at(target, x * box.width, y * box.height), want) > 24 { return false }
      compared += 1
    }
  }

  compared > 40
}

fn mounts_in(tab: BrowserTab) -> (Int, Int) {
  (tab.count(css(".mount canvas")), tab.count(css(".mount[aria-label='Empty mount']")))
}

test "an entry has its pictures in the order found, and an empty mount for each that's left" {
  set_time_limit(5m)
  player = resume(short_20, first_of_20)
  tab = player.tab
  expect album_of(tab) == ["Short no. 20 Finished Found 1 of 2 pictures"]
  expect mounts_in(tab) == (1, 1) and tab.count(css(".mount.is-empty canvas")) == 0
  tab.click("Close the album")

  tab.click("Find another")
  player.make_second_of_20()
  second = player.saved_seams() else panic("the film is saved")
  expect album_of(tab) == ["Short no. 20 Finished Found 2 of 2 pictures"]
    and mounts_in(tab) == (2, 0)
  expect [1, 2].map(it => is_picture_of(tab, it, player.film, first_of_20)) == [true, false]
  expect [1, 2].map(it => is_picture_of(tab, it, player.film, second)) == [false, true]
}
