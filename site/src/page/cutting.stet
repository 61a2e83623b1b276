// The bench while the seams are being cut, with the roll call of the family.
import browser
import icons { Icon }
import ../census { Tally }
import ../family { Relative }
import ../heads { head_of }
import ../paint/pen { fill_shapes, pen_of }
import ../roll_call { caption_of, complaint_about, verdict_of }
import ./darkroom { Canvas }
import ./hints { HintButton }
import ./session
import ./spotlight

live tallies = session.reel.family().map(who => (who, session.game.tally(who)))
live right_count = @tallies.count(((_, tally)) => tally.is_right())
live complaints = @tallies.filter_map(((who, tally)) => complaint_about(who, tally))

// "Find another" can leave the pointer resting on a name, which mustn't hide the news of a repeat.
live advice = if session.is_repeat and spotlight.chosen is none {
  "You have this one already."
} else if spotlight.who is some(who) {
  whereabouts(who, session.game.film.appearances.count(it => it.who == who))
} else if hints.seams_shown > 0 and not @complaints.is_empty() {
  "The blue dashes are a seam that works. {@complaints[0]}"
} else if session.is_straight {
  "Each side of a seam shows a different moment. Drag the knots until everyone is in the picture once, and whole."
} else if @complaints.is_empty() {
  "That's everyone. Let go!"
} else {
  @complaints[..min(2, @complaints.size)].join(" ")
}

fn whereabouts(who: Relative, frames: Int) -> Text {
  "{who.title} is in {frames} frames, and just one of them may show. A dashed ring is one that's hidden."
}

pub view Cutting() {
  <section class="bench">
    <hgroup>
      <h2>"Cut the seams " <small>"{@right_count} of {@tallies.size} just once"</small></h2>
      <p role="status">{@advice}</p>
    </hgroup>
    <div class="actions">
      <button
        class="ghost icon"
        aria-label="Undo"
        title="Undo"
        disabled={not session.can_undo}
        on.click={session.step_back()}
      >
        <Icon name={icons.undo_2}/>
      </button>
      <button
        class="ghost icon"
        aria-label="Redo"
        title="Redo"
        disabled={not session.can_redo}
        on.click={session.step_forward()}
      >
        <Icon name={icons.redo_2}/>
      </button>
      <button class="ghost" disabled={session.is_straight} on.click={session.straighten()}>
        <Icon name={icons.columns_3}/>"Straighten"
      </button>
      <HintButton/>
      if session.print is not none {
        <button class="ghost to-print" on.click={session.go_back_to_print()}>
          <Icon name={icons.image}/>"Back to the print"
        </button>
      }
    </div>
    <ul class="roll" aria-label="Roll call">
      for (who, tally) in @tallies key who {
        <li><NameTag who={who} tally={tally}/></li>
      }
    </ul>
  </section>
}

fn paint_face(canvas: HTMLCanvasElement, who: Relative) {
  pen = pen_of(canvas)
  pen.translate(if who == :dog { 48 } else { 56 }, 66)
  pen.scale(3, 3)
  fill_shapes(pen, head_of(who))
}

view NameTag(who: Relative, tally: Tally) {
  <button
    class="plain is-{verdict_of(tally).name}"
    aria-pressed={spotlight.chosen == who}
    on.pointerenter={if not event.touch { spotlight.point_at(who) }}
    on.pointerleave={spotlight.point_at(none)}
    on.click={spotlight.toggle(who)}
  >
    <Canvas width="112" height="112" on.paint={paint_face(value, who)}/>
    <b>{who.title}</b>
    " "
    <small>{caption_of(tally)}</small>
  </button>
}
