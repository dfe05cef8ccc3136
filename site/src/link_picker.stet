// Asks for the next link, by a button or in words.
import ./family { you }
import ./phrase
import ./session
import ./words { Kin, Sex, Word }

const everyday: List<Kin> = [:parent, :sibling, :child, :spouse]

pub view LinkPicker() {
  person = session.state.current()
  owner = if person == you { "my" } else { session.state.family.people[person].sex.possessive }

  <section class="picker stack" aria-label="Next link">
    <h3>
      if person == you { "Start with my…" } else { "Go on to {owner}…" }
    </h3>
    <WordButtons
      words={[Sex.female, :male].flat_map(sex => everyday.map(kin => Word { kin, sex }))}
    />
    <details key={person}>
      <summary>"Grandparents, cousins, half, step and in-laws"</summary>
      <WordButtons words={less_common_words()}/>
    </details>
    <PhraseForm
      key={person}
      example={if person == you { "my aunt Rosa’s son Tom" } else { "husband’s niece" }}
    />
  </section>
}

fn less_common_words() -> List<Word> {
  var found = List<Word>()
  for kin in Kin.all {
    if everyday.has(kin) { continue }
    if kin.female == kin.male {
      found.push(Word { kin, sex: :unstated })
    } else {
      found.extend([Word { kin, sex: :female }, Word { kin, sex: :male }])
    }
  }

  // The words that have no pair go last, so that the pairs line up.
  found.sorted_by(word => word.sex == :unstated)
}

view WordButtons(words: [Word]) {
  <div class="words">
    for word in words key word.text() {
      <button on.click={session.say([word])}>{word.text()}</button>
    }
  </div>
}

view PhraseForm(example: Str) {
  var typed = ""
  var problem = ""

  // A chain that's refused changes nothing, since none of it is followed until all of it is read.
  claim before session.change(_) { phrase.read_in returned _ }

  fn follow() {
    chain = phrase.read_in(session.state.family, @typed) catch refusal {
      @problem = refusal.explained()
      return
    }

    if chain.start is not :name(_) and chain.words.is_empty() {
      @problem = "Type at least one relative, such as “{example}”."
      return
    }

    match chain.start {
      :name(name) => session.start_from(name, chain.words)
      :you => session.start_chain(chain.words)
      :current => session.say(chain.words)
    }

    @typed = ""
  }

  <form class="phrase" on.submit={follow()}>
    <label>
      "Or type several links"
      <input
        value={edit @typed}
        on.input={@problem = ""}
        placeholder={example}
        maxlength="200"
        autocomplete="off"
        autocapitalize="none"
      />
    </label>
    <button class="primary">"Follow"</button>
    if not @problem.is_empty() { <p class="danger" role="alert">{@problem}</p> }
  </form>
}
