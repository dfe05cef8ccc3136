// Draws a family.
import ./ancestry { Id }
import ./drawing { Card, Drawing, Marriage }
import ./layout { card_height, card_width }

// A letter or a sign on someone's card, which matches it to the open question.
pub data Mark { person: Id, sign: Text }

pub view Tree(drawing: Drawing, marks: [Mark] = [], on.pick: Id) {
  <svg
    class="tree"
    viewBox="0 0 {drawing.width} {drawing.height}"
    role="group"
    aria-label="The family"
  >
    for branch in drawing.branches key (branch.birth.child, branch.birth.parent) {
      <path class="branch" class.on-route={branch.is_on_route} d={branch.path()}/>
    }
    for marriage in drawing.marriages key (marriage.fact.one, marriage.fact.other) {
      <Rings marriage={marriage}/>
    }
    for card in drawing.cards {
      <PersonCard
        card={card}
        ribbon={if drawing.is_by_blood { "shared ancestor" } else { "linking ancestor" }}
        mark={marks.first_where(mark => mark.person == card.id)}
        on.pick={on.pick(card.id)}
      />
    }
  </svg>
}

view Rings(marriage: Marriage) {
  middle = marriage.middle()

  <g class="marriage" class.on-route={marriage.is_on_route}>
    <path d={marriage.path()}/>
    <circle cx={middle.x - 4} cy={middle.y} r="6"/>
    <circle cx={middle.x + 4} cy={middle.y} r="6"/>
    <circle class="open" cx={middle.x - 4} cy={middle.y} r="6"/>
  </g>
}

view PersonCard(card: Card, ribbon: Str, mark: Mark?, on.pick) {
  <g
    class="person {card.sex.name}"
    class.route-end={card.is_end}
    class.on-route={card.is_on_route}
    class.ancestor={card.is_shared_ancestor}
    class.marked={mark is not none}
    transform="translate({card.center.x - card_width / 2} {card.center.y - card_height / 2})"
  >
    <rect class="frame" width={card_width} height={card_height} rx={corner_radius(card)}/>
    <foreignObject width={card_width} height={card_height}>
      <button class="plain" title={card.term} on.click={on.pick()}>
        if not card.name.is_empty() { <strong>{card.name}</strong> }
        if not card.term.is_empty() { <span class="term">{card.term}</span> }
      </button>
    </foreignObject>
    if card.is_shared_ancestor {
      <g class="ribbon" transform="translate({card_width / 2} 0)">
        <rect x="-50" y="-9" width="100" height="17" rx="8"/>
        <text y="3">{ribbon}</text>
      </g>
    }
    if mark is some(shown) {
      <g class="mark"><circle cx="6" cy="6" r="13"/><text x="6" y="11">{shown.sign}</text></g>
    }
  </g>
}

// As in a pedigree chart, women are round and men are square.
fn corner_radius(card: Card) -> Int {
  match card.sex {
    :female => card_height / 2
    :male => 4
    :unstated => 18
  }
}
