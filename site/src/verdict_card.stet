// Shows the term for the person at the end of the chain.
import icons { Icon }
import ./session
import ./verdict { Verdict }
import ./wording { describe }

pub view VerdictCard() {
  target = session.state.current()

  <section class="verdict" aria-label="Relationship">
    <button class="ghost small" on.click={session.open_editor()}>
      <Icon name={icons.pencil}/>"Edit"
    </button>
    if target == session.viewer {
      <h2 id={session.heading_id} tabindex="-1">
        <small>"That’s"</small> " " <strong>{describe(session.state.family, target)}</strong>
      </h2>
      <p>"Add a link below, or pick someone else in the drawing."</p>
    } else {
      <Explained found={verdict.of(session.state.family, session.viewer, target)}/>
    }
  </section>
}

view Explained(found: Verdict) {
  <h2 id={session.heading_id} tabindex="-1">
    <small>{found.lead}</small> " " <strong>{found.term}</strong>
  </h2>
  <p class="in-return">{found.in_return}</p>
  if not found.figures.is_empty() {
    <dl>
      for figure in found.figures key figure.label {
        <div><dt>{figure.label}</dt><dd>{figure.value}</dd></div>
      }
    </dl>
  }
  <p class="reasons">{found.reasons.join(" ")}</p>
}
