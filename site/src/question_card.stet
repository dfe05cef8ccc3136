// Shows the open question.
import ./ancestry { Id }
import ./prompts { Prompt }
import ./session
import ./tree { Mark }

pub view QuestionCard(prompt: Prompt) {
  claim before session.answer(given) {
    any choice in prompt.choices { choice.answer == given }
  }

  <section class="question stack" aria-label="Question">
    <h2 id={session.heading_id} tabindex="-1" key={prompt.title}>{prompt.title}</h2>
    <p class="muted">{prompt.hint}</p>
    for at, choice in prompt.choices key at {
      // The second half of a double click would answer a question that hasn't been read.
      <button class="choice" on.click={if event.click_count < 2 { session.answer(choice.answer) }}>
        <span>
          <span class="choice-label">{choice.label}</span>
          if not choice.detail.is_empty() { <small>{choice.detail}</small> }
        </span>
        if choice.person is some(person) {
          <span class="letter" aria-hidden="true">{letter(prompt, person)}</span>
        }
      </button>
    }
  </section>
}

// The signs that match the question and its choices to cards in the drawing.
pub fn marks(prompt: Prompt) -> List<Mark> {
  var found = prompt.about.map(person => Mark { person, sign: "?" })
  for person in prompt.choices.filter_map(choice => choice.person) {
    found.push(Mark { person, sign: letter(prompt, person) })
  }

  found
}

// Choices that point to the same person share that card's letter.
fn letter(prompt: Prompt, person: Id) -> Text {
  people = prompt.choices.filter_map(choice => choice.person)
  first = people.find(person) else panic("a choice points to them")
  "{Char(u8(65 + Set.of(people[..first]).size % 26))}"
}
