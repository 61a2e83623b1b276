import test_tabs { css, open_tab }
import ../film { Film }
import ../geometry { point }
import ../seams { Seams }
import ./player { album_of, open_with, player_in, resume, start_cutting }
import ./samples { own_cut, save_of }

with test_tabs

test "on a first visit the album is empty, and it opens at every stage" {
  set_time_limit(3m)
  tab = open_tab("/")
  player = player_in(tab, Reel { length: :short, number: 112 })
  tab.set_frame_rate(5)
  expect album_of(tab).is_empty() and tab.is_visible("Nothing here yet.")
  tab.press("escape")
  tab.click("Take the frames")
  expect album_of(tab).is_empty() and tab.is_visible("Nothing here yet.")
  tab.click("Close the album")
  player.pin(0)
  expect album_of(tab) == ["Short no. 112 Lining up Found 0 of 1 picture"]
  expect not tab.is_visible("Nothing here yet.")
  tab.click("Close the album")
  player.pin(2)
  expect album_of(tab) == ["Short no. 112 Cutting Found 0 of 1 picture"]
}

test "the album lists the films that were begun, latest first, and a name resumes its film" {
  set_time_limit(3m)
  player = start_cutting()
  tab = player.tab
  player.solve()
  tab.visit("/?film=medium-7")
  tab.click("Take the frames")
  player_in(tab, Reel { length: :medium, number: 7 }).pin(0)
  tab.visit("/?film=long-5")
  (medium, short) =
    ("Medium no. 7 Lining up Found 0 of 1 picture", "Short no. 112 Finished Found 1 of 1 picture")
  expect album_of(tab) == [medium, short]
  tab.click("Short no. 112")
  expect tab.count(css(".album")) == 0 and player.heading() == "Everyone, just once."
  expect album_of(tab) == [short, medium]
  tab.back()
  expect tab.address() == "/?film=long-5" and tab.count(css(".album")) == 0
  expect tab.is_visible("Take the frames")
}

test "the open film's own name brings it to the front, with its steps to undo" {
  set_time_limit(3m)
  player = start_cutting()
  player.pull(0, 4, 60)
  other = open_tab("/?film=medium-7")
  other.click("Take the frames")
  player_in(other, Reel { length: :medium, number: 7 }).pin(0)
  other.close()
  player.tab.click("Watch again")
  expect album_of(player.tab)[0].starts_with("Medium no. 7")
  player.tab.click("Short no. 112")
  expect player.knot(0, 4) == 60 and player.tab.is_enabled("Undo")
  expect album_of(player.tab)[0].starts_with("Short no. 112")
}

test "the game's keys do nothing while the album is open, wherever the focus is" {
  set_time_limit(120s)
  player = start_cutting()
  player.pull(0, 4, 60)
  player.tab.click("Album")
  for _ in 0..5 {
    for key in ["h", "h", "ctrl+z", "right", "tab"] { player.tab.press(key) }
  }

  player.tab.click("Close the album")
  expect player.knot(0, 4) == 60 and player.tab.is_enabled("Hint")
}

// A browser doesn't tell a frozen tab what the others have saved.
test "pictures that two tabs found all count, even if one was out of date" {
  set_time_limit(5m)
  (reel, seams) = own_cut(:short)
  var nearly = seams
  nearly.bend(0, 6, 420)
  first = resume(reel, nearly)
  first.point_at(point(420.0, 330.0))
  first.tab.pointer_down()
  for column in [560.0, 430.0] { first.point_at(point(column, 330.0)) }
  first.tab.pointer_up()
  expect album_of(first.tab) == ["Short no. 3 Cutting Found 0 of 2 pictures"]
  first.tab.click("Close the album")

  // This is what a tab of another browser saves, and the first tab never hears of it.
  second = player_in(open_with(first.tab.stored(:local, "shelf") else "", browser: "other"), reel)
  second.tab.click("Straighten")
  second.finish_with(Seams {
    list: [[192, 192, 97, 97, 97, 193, 193, 90, 90], [83, 83, 229, 229, 229, 80, 80, 80, 180]],
  })

  first.tab.store(:local, "shelf", second.tab.stored(:local, "shelf") else "", is_heard: false)

  // The album has that picture at once, and looking takes none of the other tab's moves.
  expect album_of(first.tab) == ["Short no. 3 Finished Found 1 of 2 pictures"]
  first.tab.click("Close the album")
  expect first.knot(0, 6) == 150 and first.tab.is_enabled("Undo")

  first.pull(0, 6, 280)
  first.tab.reload()
  for tab in [first.tab, open_tab("/")] {
    expect album_of(tab)[0].ends_with("Found 2 of 2 pictures")
  }
}

test "an older save's films all get their stage, though only those in sight are counted" {
  set_time_limit(3m)
  tab = start_cutting().tab
  saved = List.filled_by(30, i => {
    film = make_film(Reel { length: :short, number: i + 1 })
    var seams = if i % 2 == 0 { film.solution } else { Seams.straight(2) }
    seams.bend(0, 0, 300)
    Progress { reel: film.reel, pins: [true, true, true], seams }
  })

  tab.store(:local, "shelf", save_of(saved))
  expect album_of(tab).size == 30 and tab.count(css(".entry .count")) < 20
  expect tab.texts(css(".entry .stage"))
    == List<Text>.filled_by(30, i => if i % 2 == 0 { "Cutting" } else { "Finished" })
  tab.focus("Short no. 1")
  expect album_of(tab)[29].starts_with("Short no. 1 Finished Found 1 of")
}

test "a length and a number open any film, and anything but a number from 1 to 999 is refused" {
  set_time_limit(3m)
  tab = open_tab("/")
  tab.set_frame_rate(5)
  tab.click("Album")
  refusal = "Films are numbered 1 to 999."
  for typed in ["0", "1000", "2.5", ""] {
    tab.type("Number", typed)
    expect not tab.is_visible(refusal)
    tab.click("Open")
    expect tab.is_visible(refusal) and tab.address() == "/?film=short-112"
  }

  tab.type("Length", "Long")
  tab.type("Number", "389")
  tab.press("enter")
  expect tab.address() == "/?film=long-389" and tab.count(css(".album")) == 0
  expect tab.is_visible("Take the frames")
    and tab.has_text(css(".label"), "Film no. 389 has 5 frames")
  tab.back()
  expect tab.address() == "/?film=short-112"
}
