// Chooses the film. The page's address names it, so a link shares it and Back returns to the last.
import browser
import router
import widgets/toasts
import ../reels { Length, Reel, first_reel, last_number }
import ./hands
import ./session

pub fn requested() -> Reel? { Reel.parse(try router.query("film")) }

pub fn play(reel: Reel) {
  if reel == session.reel { session.reopen() } else { router.push("?film={reel.code()}") }
}

// Picks any film of this length but the one that's showing.
pub fn play_another(length: Length) {
  number = (session.reel.number + Random.below(last_number - 1)) % last_number + 1
  play(Reel { length, number })
}

task follow_address {
  restart on router.url

  reel = requested() else {
    if router.query("film") is not none {
      toasts.show("That link doesn't name a film, so here's another.")
    }

    router.replace("?film={session.reel.code()}")
    return
  }

  if reel == session.reel { return }
  hands.cancel()
  session.open(reel)
}

pub action copy_link() {
  skip if running

  if await Clipboard.write(window.location.href) {
    toasts.show("Copied. The link opens this same film, uncut.", kind: :success)
  } else {
    toasts.show("This browser wouldn't copy the link. It's in the address bar.", kind: :error)
  }
}
