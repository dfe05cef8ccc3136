// Shows the open question.
import ./prompts { Prompt }
import ./session
import ./tree { Mark }

pub view QuestionCard(prompt: Prompt) {
  claim before session.answer(given) {
    any choice in prompt.choices { choice.answer == given }
  }

  <section class="question stack" aria-label="Question">
    <h2 id={session.heading_id} tabindex="-1" key={prompt.title}>{prompt.title}</h2>
    <p class="muted">{prompt.hint}</p>
    for at, choice in prompt.choices key at {
      // The second half of a double click would answer a question that hasn't been read.
      <button class="choice" on.click={if event.click_count < 2 { session.answer(choice.answer) }}>
        <span>
          <span class="choice-label">{choice.label}</span>
          if not choice.detail.is_empty() { <small>{choice.detail}</small> }
        </span>
        if choice.person is not none {
          <span class="letter" aria-hidden="true">{letter(prompt, at)}</span>
        }
      </button>
    }
  </section>
}

// The signs that tie the question and its choices to cards in the drawing.
pub fn marks(prompt: Prompt) -> List<Mark> {
  var found = prompt.about.map(person => Mark { person, sign: "?" })
  for at, choice in prompt.choices {
    if choice.person is some(person) { found.push(Mark { person, sign: letter(prompt, at) }) }
  }

  found
}

fn letter(prompt: Prompt, at: Int) -> Text {
  earlier = prompt.choices[..at].count(choice => choice.person is not none)
  "{Char(u8(65 + earlier % 26))}"
}
