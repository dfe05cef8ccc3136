# How Are We Related

A page that tells you what to call a relative whom you can only describe the long way round, such as "my grandmother's brother's stepdaughter". It draws the family as you go, asks about each link that could mean more than one thing, and gives the English term from both sides, with the shared ancestors in gold.

- Add a link with a button, or type several at once. Words that begin with "my" start a new chain in the same family.
- Pick any card to see that person's term, or to go on from them. **Seen from** gives everyone's term from someone else's side.
- **Edit** names a person, or says that two cards are one person.
- The family is kept in your browser and sent nowhere. **Undo** goes back as far as the last reload.

It's written in Stet, whose pages are experimental. This one has only been tried in Chromium.

    stet run --watch    # serves the page, and needs Node 22.15 or later
    stet prove          # proves the claims
    stet test           # runs the tests
    stet release        # writes the site to site/dist

## The rules that it keeps

The proofs are about calls that return. That nothing panics or hangs is only tested.

**Nobody can become their own ancestor** (`pedigree.stet`, `ancestry.stet`).
- Proved: no family has a line of parents that comes back to where it began, or anyone with three parents. The pedigree refuses a new parent for those two reasons and no other.
- Only tested: that a saved family which breaks this isn't loaded, and that a possible merge is accepted.

**Cousin degree and removal follow from the generations to the nearest shared ancestor, and agree from either side** (`cousins.stet`).
- Proved: if two people share an ancestor, one is found, the two counts of generations are real, and no shared ancestor has a smaller total. The degree is the smaller count less one, and the removal is the difference. Both people get the same ancestor, degree and removal. The term by blood is built from those counts.
- Only tested: putting that into English, half and double, step and in-law terms, and which cards are highlighted. Random interviews are compared with a plain model, from both sides.

**Two people are never merged without your say** (`interview.stet`, `links.stet`).
- Proved: an answer makes exactly the merges that it lists, and nothing else in an interview merges or removes anyone. A relative who's added is a new person. The parent whom a word may reach without a question is marked as implied, which is how a sibling's unmentioned parents start out.
- Only tested: that each button gives the answer that it says, that an answer spells out any parents that it merges too, that a parent who has been mentioned is no longer marked as implied, and that a merge hands over all of a person's ties.

Which questions are asked, reading typed words, the layout, saving and undo are only tested.

## What it decides where the brief is silent

- **Nearest** means the fewest generations on both sides together. A tie goes to the ancestor who came up first. The page gives the nearest tie by blood and the nearest by marriage, and leaves out any that are more distant.
- **Step** terms count a stepparent as a parent, so a great-uncle's stepdaughter is a step-first cousin once removed. **In-law** covers a spouse's kin, your kin's spouses, and a spouse's sibling's spouse. Where English has no word, terms are chained, as in "sister-in-law's mother".
- **"Is this the same person?"** is asked about people in the same generation, or with the same partner. It isn't asked if a yes would make a couple of blood relatives, or give someone two mothers or two fathers who aren't known to be married. Those merges can be made under Edit.
- **Parents aren't assumed to be married.** That's asked when it would give someone a term. A marriage counts even if it has ended.
- **Siblings' parents** are drawn as a mother and a father until you say otherwise. An adoptive parent is entered as a parent.

## The code

It's all in site/src, with the tests beside it.

| Part | Files |
|-|-|
| The family | `ancestry`, `pedigree`, `family`, `merging` |
| Terms | `cousins`, `blood`, `kinship`, `route`, `terms`, `verdict` |
| The interview | `words`, `phrase`, `links`, `doubts`, `interview`, `prompts`, `wording`, `sample` |
| The drawing | `generations`, `seating`, `layout`, `drawing` |
| State and views | `session`, `app`, `masthead`, `link_picker`, `question_card`, `verdict_card`, `person_editor`, `stage`, `tree` |

It uses Stet's look, icons, dialog, toasts, zoomable and undo. It leaves tree_view, which draws an outline where each item has one parent, and panes, since the drawing zooms and the interview has one comfortable width. It leaves combobox too, because a typed chain is a phrase and not a pick from a list.
