// Shows the term for the person at the end of the chain.
import icons { Icon }
import ./family { you }
import ./session
import ./verdict { Verdict }

pub view VerdictCard() {
  target = session.state.current()

  <section class="verdict" aria-label="Relationship">
    <button class="ghost small" on.click={session.open_editor()}>
      <Icon name={icons.pencil}/>"Edit"
    </button>
    if target == you {
      <h2 id={session.heading_id} tabindex="-1"><strong>"That’s you"</strong></h2>
      <p>"Everyone so far stays in the drawing, so a new chain can meet up with them."</p>
    } else {
      <Explained found={verdict.of(session.state.family, you, target)}/>
    }
  </section>
}

view Explained(found: Verdict) {
  <h2 id={session.heading_id} tabindex="-1">
    <small>{found.lead}</small> " " <strong>{found.term}</strong>
  </h2>
  <p class="in-return">{found.in_return}</p>
  if not found.figures.is_empty() {
    <dl>
      for figure in found.figures key figure.label {
        <div><dt>{figure.label}</dt><dd>{figure.value}</dd></div>
      }
    </dl>
  }
  <p class="reasons">{found.reasons.join(" ")}</p>
}
