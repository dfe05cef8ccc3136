// The side of the page that has the drawing.
import extra/zoomable { Zoomable }
import widgets/toasts
import ./ancestry { Id }
import ./drawing
import ./family { you }
import ./question_card
import ./sample
import ./session
import ./tree { Tree }
import ./wording { describe }

pub view Stage() {
  <section class="stage" aria-label="Drawing">
    if session.is_fresh { <SampleFamily/> } else { <OwnFamily/> }
  </section>
}

view SampleFamily() {
  live example = sample.finished()

  <header><p>"An example: “{sample.chain}”"</p><ListButton/></header>
  <div class="canvas" inert>
    <Tree drawing={drawing.of(@example, you)}/>
  </div>
}

view OwnFamily() {
  live picture = drawing.of(session.state, session.viewer)
  live marks = session.prompt.map(prompt => question_card.marks(prompt)) else []

  <header>
    if session.prompt is none {
      <p class="wide-only">"Pick anyone to see their term, or to go on from them."</p>
      <ViewerPicker/>
    } else {
      <p>"The question is about the marked people."</p>
    }
    <ListButton/>
  </header>
  <div class="canvas">
    <Zoomable label="Family tree" fills={true}>
      <Tree drawing={@picture} marks={@marks} on.pick={pick(value)}/>
    </Zoomable>
  </div>
}

view ViewerPicker() {
  known = session.state.family

  <label class="viewer">
    "Seen from"
    <select value={session.viewer} on.change={session.see_from(value)}>
      for id in known.everyone() {
        <option value="{id}">{describe(known, id)}</option>
      }
    </select>
  </label>
}

view ListButton() {
  <button disabled={session.is_fresh or session.prompt is not none} on.click={session.open_list()}>
    "Who’s who"
  </button>
}

fn pick(person: Id) {
  if session.prompt is none {
    session.go_to(person)
  } else {
    toasts.show("Answer the open question first.")
  }
}
