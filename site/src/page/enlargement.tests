import test_tabs { css, wait }
import ../geometry { point }
import ./likeness { difference, portrait_of }
import ./player { album_of, resume, resume_from }
import ./samples { first_of_20, old_short_3_cut_again, own_cut, short_20 }

with test_tabs

test "an older save's print is in the album, to be shown large and saved, which changes nothing" {
  set_time_limit(5m)
  (reel, seams) = own_cut(:short)
  printed = resume(reel, seams)
  want = printed.save_picture()
  printed.tab.close()

  player = resume_from(old_short_3_cut_again, reel)
  tab = player.tab
  before = tab.stored(:local, "shelf")
  expect album_of(tab) == ["Short no. 3 Cutting Found 1 of 2 pictures"]
  expect (tab.count(css(".mount canvas")), tab.count(css(".mount.is-empty"))) == (1, 1)
  tab.click("Picture 1 of Short no. 3")
  expect player.large_picture().caption()
    == "From left: Grandma, Mom, Biscuit, Dad, Poppy and Grandpa"
  file = player.save_picture()
  expect file.name == "picnic-short-3-1.png" and file.body == want.body

  tab.click("Back to the album")
  tab.click("Close the album")
  expect player.knots() == Seams.straight(2) and tab.stored(:local, "shelf") == before
  tab.click("Hint")
  expect player.sees_hint(point(472.0, 10.0), point(472.0, 26.0))

  // The dashes catch each knot, which tells just where they are.
  for knot, offset in [192, 192, 97, 97, 97, 193, 193, 90, 90] {
    player.pull(0, knot, offset + 3)
    expect player.knot(0, knot) == offset
  }
}

test "two pictures with one caption are told apart, by the keyboard, from another film" {
  set_time_limit(5m)
  player = resume(short_20, first_of_20)
  tab = player.tab
  tab.click("Find another")
  player.make_second_of_20()
  second = player.saved_seams() else panic("the film is saved")
  tab.click("New film")
  (address, saved) = (tab.address(), tab.stored(:local, "shelf"))
  tab.press_in("Album", "enter")
  wait(1s)
  tab.focus("Short no. 20")
  for place, (seams, frame) in [(first_of_20, 2), (second, 1)] {
    tab.press("tab")
    tab.press("enter")
    large = player.large_picture()
    expect large.caption() == "From left: Grandpa, Mom, Dad, Grandma, Poppy and Biscuit"
    portrait = portrait_of(player.film, seams)
    for i, it in player.film.appearances {
      if it.who != :poppy { continue }
      expect (player.film.figures[i].showing(seams) == :whole) == (it.frame == frame)
      spots = List.filled_by(30, up => it.mark.spot.moved(0.0, -F64(20 + up)))
      spot = spots.first_where(at => portrait.plain_color(at, 3.0) is not none)
        else panic("no plain spot")
      want = portrait.plain_color(spot, 3.0) else panic("it's plain")
      expect difference(large.color_at(spot), want) <= 8
    }

    tab.press("escape")
    expect tab.is_focused("Picture {place + 1} of Short no. 20")
  }

  tab.press("escape")
  expect tab.is_focused("Album")
    and (tab.address(), tab.stored(:local, "shelf")) == (address, saved)
}

test "on a phone, either way up, the header, the album and a large picture all fit" {
  set_time_limit(5m)
  (reel, seams) = own_cut(each(:short, :long))
  tab = resume(reel, seams).tab
  for (width, height) in [(320, 568), (390, 800), (568, 320), (844, 390)] {
    tab.resize(width, height)
    expect not tab.overflows_horizontally(css("html"))
    expect album_of(tab).size == 1 and not tab.overflows_horizontally(css("#leaves"))
    small = tab.bounding_box(css(".mount canvas"))
    tab.click("Picture 1 of {reel.title()}")
    expect tab.bounding_box(css(".enlargement canvas")).width > small.width
    boxes = tab.bounding_boxes(css(".enlargement :is(h2, canvas, p, .primary)"))
    for i, box in boxes {
      expect 0.0 <= box.x and box.x + box.width <= F64(width)
      expect 0.0 <= box.y and box.y + box.height <= F64(height)
      expect not boxes[..i].any(other => other.overlaps(box))
    }

    expect not tab.bounding_box(css(".enlargement [aria-label='Zoom in']")).overlaps(boxes[1])
    tab.click("Back to the album")
    tab.click("Close the album")
  }
}
