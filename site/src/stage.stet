// The side of the page that has the drawing.
import extra/zoomable { Zoomable }
import widgets/toasts
import ./ancestry { Id }
import ./drawing
import ./family { you }
import ./question_card
import ./sample
import ./session
import ./tree { Tree }

pub view Stage() {
  <section class="stage" aria-label="Drawing">
    if session.is_fresh { <SampleFamily/> } else { <OwnFamily/> }
  </section>
}

view SampleFamily() {
  live example = sample.finished()

  <header><p>"An example: “{sample.chain}”"</p></header>
  <div class="canvas" inert>
    <Tree drawing={drawing.of(@example, you)}/>
  </div>
}

view OwnFamily() {
  live picture = drawing.of(session.state, you)
  live marks = session.prompt.map(prompt => question_card.marks(prompt)) else []

  <header><p>"Pick anyone to see their term, or to go on from them."</p></header>
  <div class="canvas">
    <Zoomable label="Family tree" fills={true}>
      <Tree drawing={@picture} marks={@marks} on.pick={pick(value)}/>
    </Zoomable>
  </div>
}

fn pick(person: Id) {
  if session.prompt is none {
    session.go_to(person)
  } else {
    toasts.show("Answer the open question first.")
  }
}
