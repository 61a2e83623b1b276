// A film remembers its print, which is the last picture of it that was finished.
import test_tabs { open_blank_tab }
import ../film { make_film }
import ./player { Player, own_cut, resume, start_cutting }

with test_tabs

const straight = Seams.straight(2)
const short_3 = own_cut(:short).0
const first_cut = own_cut(:short).1
const first_caption = "From left: Grandma, Mom, Biscuit, Dad, Poppy and Grandpa"

const second_cut = Seams {
  list: [[192, 192, 97, 97, 97, 193, 193, 90, 90], [83, 83, 229, 229, 229, 80, 80, 80, 180]],
}

const second_caption = "From left: Grandma, Mom, Poppy, Biscuit, Dad and Grandpa"

fn finished_by_hand() -> Player {
  player = resume(short_3, straight)
  player.finish_with(first_cut)
  player
}

// This is written out, so that it stays what the page saved before it kept prints.
fn finished_in_an_old_save() -> Player {
  tab = open_blank_tab()
  tab.store(
    :local,
    "shelf",
    `{"films":[{"reel":{"length":"short","number":3},"pins":[true,true,true],"seams":{"list":[`
      + `[110,280,140,130,130,200,280,280,100],[20,170,160,160,160,110,110,110,110]]}}]}`,
  )
  tab.visit("/")
  tab.set_frame_rate(5)
  Player { tab, film: make_film(short_3) }
}

test "the print outlasts Cut it again, a reload and another film, until it's finished again" {
  set_time_limit(5m)
  player = if each(false, true) { finished_in_an_old_save() } else { finished_by_hand() }
  tab = player.tab
  tab.click("Cut it again")
  tab.reload()
  tab.click("New film")
  tab.back()
  expect tab.is_disabled("Straighten") and player.saved_seams() == straight
  tab.click("Back to the print")
  expect player.caption() == first_caption and player.saved_seams() == first_cut
  tab.press("ctrl+z")
  expect tab.is_disabled("Straighten") and tab.is_visible("Back to the print")

  player.finish_with(second_cut)
  tab.click("Cut it again")
  tab.click("Back to the print")
  expect player.caption() == second_caption and player.saved_seams() == second_cut
}

test "a film that was never finished has no print to go back to" {
  set_time_limit(120s)
  player = start_cutting()
  player.pull(0, 4, 60)
  expect player.tab.is_visible("Straighten") and not player.tab.is_visible("Back to the print")
}
