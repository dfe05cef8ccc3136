import unicode
import widgets/dialog
import widgets/toasts
import ./family { Family }
import ./interview { Interview }
import ./link_picker { LinkPicker }
import ./masthead { Masthead }
import ./merging
import ./names
import ./pedigree { Pedigree }
import ./person_editor { PersonEditor }
import ./phrase
import ./question_card { QuestionCard }
import ./sample
import ./session
import ./stage { Stage }
import ./verdict_card { VerdictCard }
import ./whos_who { WhosWho }
import ./words { Word }

// Only two controls can merge people: a choice on the question card, and "Make them one person".
// Each line closes one step of the way from them to the pedigree, for any handler that's added
// later too. `merging.plans` works on a copy, and the sample is an interview of its own.
claim never uses session.answer except [QuestionCard, person_editor.MergeForm]
claim never uses Interview.answer except [session.answer, sample.finished]
claim never uses Family.merge except [Interview.answer, merging.plans]
claim never uses Pedigree.merge except [Family.merge]
claim never uses sample.finished except [stage.SampleFamily]

// The same goes for withdrawing an answer, and `merging.by_hand` works on a copy too.
claim never uses Family.withdraw except [Interview.answer, merging.by_hand]

// Only "Remove this person" can take someone out of the family.
claim never uses session.remove except [person_editor.RemoveButton]
claim never uses Interview.remove except [session.remove]
claim never uses Family.remove except [Interview.remove]
claim never uses Pedigree.detach except [Family.remove]

// An older save's answers are marked by a removal, and by nothing else.
claim never uses Family.mark_as_answers except [Interview.remove]

// Every word and link ends in one of these ways, and each has a claim about whom it reaches.
claim never uses Interview.arrive except [
  Interview.pick,
  Interview.go_unasked,
  Interview.follow_link,
  Interview.add_next,
]

claim never uses Interview.pick except [Interview.answer]

// Names are compared by one rule, so two that match in one place match in all.
claim never uses unicode.name_key except [names.key]

const suggestions: List<Text> = [
  sample.chain,
  "my father’s wife’s son",
  "my mother’s cousin’s granddaughter",
]

view Page() {
  <div class="page">
    <Masthead/>
    <main>
      <div class="interview">
        if session.is_save_unreadable {
          <p class="alert warning" role="alert">
            "The family that was saved in this browser can’t be read, so this is a fresh start."
          </p>
        }
        if session.is_fresh { <Welcome/> } else { <Chain/> }
        if session.prompt is some(prompt) {
          <QuestionCard prompt={prompt}/>
        } else {
          if not session.is_fresh { <VerdictCard/> }
          <LinkPicker/>
        }
        if session.is_fresh { <Suggestions/> }
      </div>
      <Stage/>
    </main>
    if session.is_editing {
      <PersonEditor family={session.state.family} person={session.state.current()}/>
    }
    if session.is_listing {
      <WhosWho family={session.state.family} viewer={session.viewer}/>
    }
    <dialog.ConfirmDialog/>
    <toasts.ToastList/>
  </div>
}

view Welcome() {
  <section class="welcome">
    <h2 id={session.heading_id} tabindex="-1">"So what does that make her?"</h2>
    <p>
      "Describe a relative the long way round, one link at a time. I’ll draw the family, ask about anything unclear, and give you the word."
    </p>
  </section>
}

view Suggestions() {
  <section class="suggestions">
    <h3>"Or try one of these"</h3>
    for chain in suggestions {
      <button class="link" on.click={session.say(phrase.read(chain))}>{chain}</button>
    }
  </section>
}

// The words so far, and then those that are waiting on a question.
view Chain() {
  state = session.state
  followed = state.chain.map(mention => Word {
    kin: mention.kin,
    sex: state.family.people[mention.person].sex,
  })

  whole = followed + state.words

  <div class="chain">
    <p>
      if state.opening_name is some(name) {
        <span class="waiting">
          {name} if not whole.is_empty() { "’s" }
        </span>
      } else if whole.is_empty() {
        "Me"
      } else {
        "My"
      }
      for at, word in whole key at {
        " "
        <span class.waiting={at >= followed.size}>
          {word.text()}
          if not word.name.is_empty() { " {word.name}" }
          if at + 1 < whole.size { "’s" }
        </span>
      }
    </p>
    if session.prompt is none and not whole.is_empty() {
      <button class="small" on.click={session.start_chain([])}>"New chain"</button>
    }
  </div>
}
