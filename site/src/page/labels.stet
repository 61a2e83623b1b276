// The labels on whoever is cut or repeated. They're elements over the canvas, under the knots.
import browser
import ../family { Relative }
import ../labels { Label, labels_for, words_for }
import ../paint/pen { pen_of }
import ./session
import ./viewport

const font: Literal = "bold 12px Helvetica, Arial, sans-serif"
const padding = 6.0

// Each relative's labels are all as wide as their widest.
fn measure_labels() -> List<F64> {
  pen = pen_of(document.create_element("canvas"))
  pen.font = font
  Relative.all.map(who => {
    width_for = [words_for(who, :cut), words_for(who, :repeated(2))].map(
      words => pen.measure_text(words).width
    )
    max(width_for[0], width_for[1]).ceil() + 2.0 * padding
  })
}

fn tail_of(label: Label) -> Text { label.tail().map(it => "{it.x} {it.y}").join(" ") }

pub view Labels() {
  var widths = measure_labels()
  live labels = labels_for(
    session.game,
    viewport.zoom,
    viewport.screen,
    viewport.buttons,
    who => @widths[Int(who)],
  )

  <div class="tags" style.font={font}>
    <svg class="tails" aria-hidden="true">
      for label in @labels key label.remark.figure {
        <polygon class={tone_of(label)} points={tail_of(label)}/>
      }
    </svg>
    for label in @labels key label.remark.figure {
      <div
        class="tag {tone_of(label)}"
        style.left="{label.box.left}px"
        style.top="{label.box.top}px"
        style.width="{label.box.width()}px"
        style.height="{label.box.height()}px"
      >
        {words_for(label.remark.who, label.remark.trouble)}
      </div>
    }
  </div>
}

fn tone_of(label: Label) -> Literal {
  if label.remark.trouble == :cut { "is-cut" } else { "is-repeated" }
}
