// Two tabs that save at one moment can each miss the other's move, and the later shelf wins. So a
// picture that has just been saved has a receipt too, under a name that no other picture has.
import json { Json }
import ./film { Film, make_film }
import ./pictures { Picture, as_print, keeps_places, makes, picture_of }
import ./progress { Progress, Shelf, Work }
import ./reels { Reel }
import ./seams { Seams }

// No tab is busy for this long, so by then every tab has seen the picture.
const life = 1h

// `before` has the seams that were saved until then.
pub data Receipt { reel: Reel, before: Seams, cut: Seams, at: Moment }

Receipt is Json { is_saved = true }

// There's one for each picture that's about to be saved with seams that it didn't have.
pub fn receipts_for(latest: Progress, saved: Progress, at: Moment) -> List<Receipt> {
  cuts = latest.pictures.filter(cut => not saved.pictures.has(cut))
  cuts.map(cut => Receipt { reel: latest.reel, before: saved.seams, cut, at })
}

pub fn Receipt.is_fresh(self, now: Moment) -> Bool { now - @at < life }

pub fn Receipt.name(self, film: Film) -> Text {
  "{@reel.code()}/{picture_of(@cut, film).map(is_shown => if is_shown { "1" } else { "0" }).join("")}"
}

// The film that was played last stays the latest.
pub fn restore_pictures(edit shelf: Shelf, receipts: [Receipt]) {
  for receipt in receipts.sorted_by(it => it.at) {
    saved = shelf.progress_of(receipt.reel)

    // Making a film takes a while, and nearly always there's no need.
    if saved.pictures.has(receipt.cut) { continue }
    restored = receipt.restore(saved, make_film(receipt.reel)) else continue
    match shelf.films.find_where(it => it.reel == receipt.reel) {
      some(place) => shelf.films[place] = restored
      none => shelf.films.insert(0, restored)
    }
  }
}

// What a film's save should be, or none if it hasn't lost this picture. The seams go back to the
// cut, unless they've been bent some other way since. Then it's the print, if they finish nothing.
fn Receipt.restore(self, saved: Progress, film: Film) -> Progress? {
  spec after = result else saved
  claim every picture: Picture {
    after.has_found(picture, film) == (saved.has_found(picture, film) or makes(@cut, picture, film))
  }

  claim keeps_places(saved.order_found(film), after.order_found(film))

  if as_print(@cut, film) is none or saved.found_in(film).has(picture_of(@cut, film)) {
    return none
  }

  // Damage can leave a save with the wrong number of seams, and it's for a move to replace those.
  is_unbent = saved.seams == @before and saved.seams.count() == @cut.count()
  work = Work {
    reel: @reel,
    pins: List.filled(film.cameras.size, true),  // No picture is finished before they all are.
    seams: if is_unbent { @cut } else { saved.seams },
    print: @cut,
    cuts: [@cut],
  }

  saved.with_work(work, film)
}
