# How Are We Related

This page tells you what to call a relative whom you can only describe the long way round, such as "my grandmother's brother's stepdaughter". It draws the family as you go, asks about each link that could mean more than one thing, and gives the English term from both sides. The family is kept in your browser and sent nowhere.

## Start it

You need Stet, and Node 22.15 or later. Run this command in the project's folder, and open the address that it prints.

    stet run --watch

Stet's pages are experimental, and this one has only been tried in Chromium.

## Get a term

Describe your relative as a *chain* of links that starts from you. You can press a button for each link, or type the whole chain and press **Follow**. Then answer the questions until the term appears.

For example, on an empty page, type this chain under "Or type several links" and press **Follow**:

    my grandmother's brother's stepdaughter

| The page asks | You answer |
|-|-|
| Who do you mean by your grandmother? | Your mother’s mother |
| Do your grandmother and her brother share one parent or both? | Both parents |
| Who do you mean by your grandmother’s brother’s stepdaughter? | Your grandmother’s brother’s wife’s daughter |

The page then says **She is your step-first cousin once removed**. Under that it shows the arithmetic, which is 3 generations up and 2 down. Each person has a *card* in the drawing, and those of your great-grandmother and great-grandfather are gold, since they link the two of you.

From there you can do any of these things:
- Add more links to go on from her, or begin with "my" to start a new chain in the same family. A chain can name people, as in "my aunt Rosa's son Tom".
- Pick any card to see that person's term, or to go on from them.
- Choose someone under **Seen from** to get everyone's term from their side.
- Open **Who's who** for a list that you can print, with the terms both ways.
- Open **Edit** to name a person, to say that two cards are one person, or to remove someone.
- Take steps back with **Undo**, or clear the family with **Start over**.

## What's proved and what's only tested

A rule that's *proved* holds for every possible family. One that's *only tested* has been tried on examples, and often on random input too. [The detail](#the-proofs-and-tests-in-detail) says just where each proof stops.

| Subject | Proved | Only tested |
|-|-|-|
| Ancestors | Nobody is their own ancestor, or has three parents. | A possible merge is accepted. |
| Cousins by blood | Degree and removal follow from the nearest shared ancestor, and agree from either side. | The English wording is right, and so are half, step and in-law terms. |
| Merging | Two cards are merged only by your answer, or under **Edit**. | The right questions are asked, and each button names the right person. |
| Your answers | A merge withdraws no answer without a reminder. | It withdraws just those that are in its way. |
| Removing | A removal takes out one person, never you, and the others keep their details. | Those whom it would cut off are found. |
| Descriptions | Nobody is described as their own relative. | The descriptions are true. |
| Typed chains | No part of a refused chain is followed. | Chains are read correctly, and names are matched correctly. |
| Who's who | It has one row for each mentioned person but the one it's seen from. | Its order and its look are right. |
| Undo and Redo | Each moves one place along the recorded steps. | Every step is recorded, and outlasts a reload or another tab. |
| Saves | A save that has someone as their own ancestor or relative isn't loaded. | Whatever the page saves can be loaded. |

What the page draws is only tested, for every row, and so is that nothing crashes or hangs.

## Rules and limits

Three words have a special meaning from here on.
- An *implied* parent is one who was drawn only for siblings to share.
- Someone counts as *mentioned* once a word has reached them, a chain has gone on from them or their details have been saved. They stay so through any merge.
- A *fact* is anything that's been said of two people, apart from one being the other's parent. That they married is a fact, and so is that they're different people.

### Terms

- **The nearest shared ancestor** is the one with the fewest generations on both sides together. Among equals, it's the one who is fewest generations from either of the two people, so 2 and 4 beats 3 and 3. Only then does the one who came up first count.
- **Step and in-law terms go by the same rule,** counting from the two people themselves. If that gives one ancestor, the marriage that came up first counts. Co-parents-in-law have no such ancestor, and so come last among equals.
- **A *tie* is one way of being related.** The page gives the nearest by blood and the nearest by marriage, and leaves out the others. If there's one by blood, the cousin arithmetic and the gold cards are about that one.
- **Step** terms count a stepparent as a parent. **In-law** covers a spouse's kin, your kin's spouses, and a spouse's sibling's spouse. Where English has no word, terms are chained, as in "sister-in-law's mother".
- **Parents aren't assumed to be married.** That's asked when it would give you a term for the person at the end of the chain. **Seen from** asks nothing, but says which marriages a term would need.
- **Siblings' parents** are drawn as a mother and a father until you say otherwise.
- **Who's who** lists everyone whom you've mentioned. It counts a sibling's parent as having come up when the card was drawn, though you may have mentioned them later.

Limits:
- There's no divorce. A marriage counts even if it has ended, so your father's former wife is your stepmother.
- There's no adoption. An adoptive parent is entered as a parent, counts as blood, and takes one of the two places for parents.
- **Seen from** goes back to you when you save a name or answer a question, and picking a card can raise one.

### Names and punctuation

- **A name may follow a word,** as in "my aunt Rosa". It begins with a capital, or a letter that has no case. It runs to the next possessive or the end, for 40 characters at most.
- **A possessive** is "'s", or an apostrophe alone after a name's s, as in "James' son". Either one ends a name before a comma, a stop or a question mark too. The "'S" of "O'Shea" doesn't end one, and nor does the apostrophe of "Lil' Joe".
- **Closing marks are left out.** Those are any run of . , ; : ! ? … 。 ！ ？ at the end of a chain, with any spaces in it. A name after a word keeps only the stop after an initial, "Jr" or "Sr". So "my daughter Liz?" doesn't find a card called "Liz?".
- **A name after a word can't have a separator in it.** That's a comma, a semicolon or a colon, including their Chinese, Japanese and Arabic forms, or a dash of any length between spaces. So "my aunt Rosa, Tom's mother" is refused, and the page says which mark it was. A comma may come before the name, as in "my aunt, Rosa", or just before "Jr" or "Sr".
- **Nor can it have a relative in lower case, or "removed" in any case,** as a separate word. So "my sister Rosas son" and "my cousin Tom once removed" are refused, while "my father Son Minh" is followed. If the name has a separator too, the refusal is about that.
  - A relative is any word that a chain takes, including "mom", "nan" and "sons".
  - Any punctuation divides words, except a hyphen or an apostrophe inside one. So "Liz (her husband)" is refused, but "Ji-son" isn't. "Removed" is refused next to a hyphen too.
- **Edit takes any name, and a chain may begin with any name that's on a card,** as in "Rosa's husband Al", or be that name alone. That holds even if the name is a word too, or has a possessive or other punctuation in it. The chain starts from the longest such name that's followed by a possessive, or by nothing but closing marks. So "Liz?!" goes to a card "Liz?" before a card "Liz". Only if there's none are the stops, commas and question marks in front left out.
- **Names match whole,** ignoring case, spacing, whether an apostrophe is straight or curly, and one final ".". So "Wm" matches "Wm.", but "Liz" doesn't match "Liz..." or "Liz?".
- **A merged card keeps both names,** as in "Peggy / Margaret", and answers to either. It doesn't repeat a name that it has.
- **Your own card** is always shown as "You", though it answers to any name that a chain gave you.
- **Namesakes** are told apart by the words that lead to them, as in "John (your father)".

Limits:
- Some links still pass as names, and get a term. "My Cousin In Law" is a cousin called "In Law", and "My Sister Rosas Son" and "my sister Liz and her ex-husband" are sisters.
- A pasted chain is cut at 200 characters, with no message, so the term may be for someone partway along.
- A name that a chain gave you can't be seen or corrected.
- A merged name of over 40 characters can't be corrected without cutting it to 40.

### Who is who

- **Before a word adds anyone,** the page offers those whom you've mentioned and who already are that relative. A question about a parent offers implied parents too. "Someone else" counts as "No, someone else" for each person who was offered.
- **It goes there unasked** if just one of them has the name that you typed, or if "mother" or "father", with no name, can only mean one drawn parent.
- **Who fits a word** goes by the meanings that the page offers for it, so your wife's aunt doesn't fit "my aunt". A half-sister fits "sister", and so her children fit "niece". Nobody is their own relative.
- **"Is this the same person?"** is asked about people in the same generation, or with the same partner. It isn't asked if a yes would do any of these things, though such a merge can be made under **Edit**:
  - make a couple of blood relatives;
  - give someone two mothers or two fathers who aren't known to be married, and aren't likely to be one person themselves;
  - join two named people who have no name in common, even as parents that the merge takes with it.
- **A merge takes parents with it** where there would otherwise be more than two. If they could pair up in more than one way, you choose which.
- **A merge under Edit can take back "No, someone else".** It reminds you of each such answer first, and withdraws just those. If one pairing of the parents needs no answer withdrawn and another does, both are offered.
- **Nothing else can be taken back by a merge.** It's refused for a loop of ancestors, two stated sexes, two people who were entered as one child's parents, a married couple, someone who was entered as the other's sibling, or any other answer. But two cards that became a child's parents only through a merge can be one person, so a No about them can be taken back. So can the "Someone else" that added a second parent, until another link or answer makes the two a couple.

Limits:
- Since not every pair is asked about, someone can be drawn twice until you merge the cards under **Edit**. For instance, "my cousin's husband" is never asked to be you.
- "My cousin Tom" always means the cousin Tom whom you've mentioned. To add a second, go by his parent, as in "Dan's son Tom", or leave the name off and give it under **Edit**.
- Only the question about a word's side has "I'm not sure", and it's no help once even one parent is drawn. After "my mother", "my grandmother" then asks whether that parent is your mother or someone else.
- A wrong "Only your mother", or a wrong "No" to a marriage, can't be corrected in place. You have to undo back to it, or remove people and enter them again.
- Under **Edit**, **Save** drops a merge that's been picked, with no message.

### Removing someone

- **Remove this person,** under **Edit**, takes out that one card, with its links to parents and children and the facts about it. No blank card is left in the gap, and the chain goes back to you. It doesn't ask first, since one **Undo** brings it all back. Your own card has no such button.
- **A removal never cuts anyone off.** If the person is someone else's only link to you, the button is disabled, and a note says whom to remove first.
- **Anyone whose words no longer lead to them gets new ones,** by way of a parent, a sibling, a child or a spouse. So without Tom, "Tom's sister" is "Rosa's daughter". What was said about the others stands, so a removed child's parents are still two people. A term that ran through the removed person can change.
- **Removing a parent can reopen a question** about their children, such as who the other parent is. Siblings who are left with one parent are asked whether they share one or both, and either answer draws a new, unnamed parent.

Limits:
- Until that question is answered, full siblings read as half-siblings.
- A mistaken card with a branch can't be removed until the branch has been, which may include an implied parent. If it's a second card for someone, **Edit** may be able to merge the two.

### Undo, saving and Start over

- **Undo and Redo outlast a reload,** for the latest 50 steps and any that you've undone, whichever tab made them. When another tab takes a step, an open tab can't undo or redo until it's reloaded or takes a step of its own.
- **The family matters more than its steps.** Saved steps that are damaged, or that belong to another interview, are all dropped with no message. If they don't fit in the storage, the farther half is left out until they do.
- **A damaged save isn't loaded.** The page says so, and starts afresh.
- **Start over leaves nothing of the family in the browser's storage.** It can be undone until the page is reloaded, though that doesn't bring back a damaged save. On an empty page, it's on offer whenever anything of a family is still stored, such as its steps or a damaged save.
- **An older save opens with its steps.** If it's waiting on a question that's no longer asked, it goes on with its chain. If it doesn't say which of its facts came from "No, someone else", they're taken to be all those that no pair of parents or siblings could explain. A removal doesn't change which those are.

Limits:
- Picking a card counts as a step. So it erases what **Redo** could bring back, and 50 picks and a reload put a removal beyond **Undo**.
- If the storage has no room for even one step, there's no warning, and a removal can be undone only until the page is reloaded.
- A browser has no lock on its storage, so if one tab takes a step at the very moment that another is saving, steps can be lost.
- A save that's been changed into another possible family is loaded as that family.

### Large families

No size is set for a family, but a large one has these limits:
- It's slow. In the built page, a step takes up to two seconds with four generations of unnamed ancestors for you and your wife, which is 62 people. With named descendants, it takes about a tenth of a second for 60 and a second for 145, but about five seconds if 120 of those are in one generation.
- It can't be read on a phone, even at the greatest zoom. When zoomed in, Tab also moves to cards that are out of sight.

## The proofs and tests in detail

Each part here adds to a row of the table above. In all of them, it's only tested that the page hands the proved code the right people, and that a button waits for your click. So are reading what you type, which questions are asked, the layout and the storage. Proofs about a button or a form also rest on Stet's experimental model of pages.

**Ancestors** (`pedigree`, `ancestry`, `family`)
- Proved: no line of parents loops, and nobody has three parents or the same one twice. That check refuses a parent only for a loop or a third parent. A refused parent or merge changes nothing.
- Proved: adding a parent or a fact adds just that one, and withdrawing answers removes just those. Apart from a merge or a removal, nothing else alters parents or forgets a fact.
- Only tested: that each word and answer adds just the right parents and facts, so that no marriage is made up.

**Cousins by blood** (`cousins`, `route`, `terms`, `verdict`, `drawing`)
- Proved: the nearest shared ancestor is found, with the true count of generations to each person. The degree is the smaller count less one, and the removal is the difference. Both people get the same ancestor, degree and removal, and the order in which you entered the family can't change the last two.
- Proved: the arithmetic has those four numbers, and closer kin get none. Unless the cousins are married to each other, the terms both ways end with that degree and removal. The gold cards are exactly those who are that many generations above each of the two, and a direct line has none.
- Only tested: the English for the numbers; all other terms, including double and chained ones; the terms on the cards; the labels and reasons; the highlighted lines; and the gold cards where there's no blood tie.

**Merging** (`interview`, `family`, `fitting`, `doubts`, `prompts`, `app`)
- Proved: only a choice on the question card or the form under **Edit** merges cards, and each makes exactly its planned merges. Such a choice begins "Yes, that’s", joins the person in question with the one that it points to, and joins no cards whose names were found to differ. The form joins the person being edited with the one who's picked. Either may make other merges first.
- Proved: a merge hands over all of one person's parents, children and facts, and changes no others. The card keeps any stated sex, and both names unless they match.
- Proved: a word or a link reaches someone who's been mentioned only if you pick them, or in one of two ways. Either they alone have the typed name, among those who were found to fit and weren't declined. Or the word is a plain "mother" or "father", they're a parent of that sex, and any other parent is drawn with the other. A link reaches an implied parent unasked only if both parents are drawn and the word doesn't fit the other.
- Proved: the step that reaches someone adds nobody, and changes no parents and no other card. Their card keeps its name, and gains the typed one unless that matches. Each person whom you declined gets a "No, someone else". No other kind of fact is added, and none if you declined nobody.
- Only tested, of merges: that each button gives its own answer; that the other merges are just of parents, and are spelled out; that the true pairing of parents is on offer; and that details which were just entered under **Edit** are kept.
- Only tested, of words: who fits, and who is offered; that the page goes unasked where it may; keeping track of the typed name and of whom you declined; that nothing happens besides that step; and that the person takes the word's sex.

**Your answers** (`denials`, `merging`, `editing`, `interview`, `person_editor`)
- Proved: only a merge under **Edit** withdraws facts, and its note has a reminder of each. The merges that are worked out for it withdraw only facts that two people are different. A removal is the exception, since that person's facts go unlisted.
- Only tested: that the form passes those merges on unchanged; the reminder's words; that those facts are your answers, and not what a link said; that the merge is offered and the other refusals stay; and that the pair isn't asked about again.

**Removing** (`family`, `removal`, `interview`, `person_editor`, `app`)
- Proved: only **Remove this person** makes a removal, and no word or answer takes anyone away except by a merge. That doesn't cover **Undo**, **Redo**, **Start over** or another tab, which replace the whole family.
- Proved: the chain goes back to you, and the others keep their name, their sex, and just the parents and facts that don't involve that person. An older save's "No, someone else" may be marked as that answer. A refused removal changes nothing, and removing the last relative can't be taken for **Start over**.
- Checked on every removal: that everyone else is still linked to you.
- Only tested: that any other removal is accepted; which facts are marked; that no later question is about that person; and that one **Undo** brings them back.

**Descriptions** (`origins`, `family`)
- Proved, after any merges and removals: if one person is described as another's relative, and that one as a third's, and so on, it never comes back to the first.
- Only tested: that it ends at you.

**Typed chains** (`phrase`, `card_name`, `link_picker`, `interview`, `prompts`)
- Proved: a name is read at the start of a chain only if someone answers to it. Only such a person is started from unasked, or offered by "Which … do you mean?".
- Only tested: that this name is the one that you wrote; that the chain goes on from the one whom you pick; which chains are refused; and that a refusal leaves the storage as it was.

**Who's who** (`roster`)
- Proved: it has no other rows, and each has the terms that are worked out for that person both ways. For cousins by blood who aren't married to each other, both end with the same degree and removal.
- Only tested: the names, and that the cards show the same terms.
- Only tried by hand: that **Print** starts a printout, and that a long one runs on over the sheets.

**Undo and Redo** (`history`, `saving`)
- Proved: neither changes a step. Of the steps that a tab holds, it picks for saving all that can be redone and at least the latest 50 that can be undone, but none from before **Start over**. Each step that's loaded passes the checks on a save.
- Checked on loading: a checksum of the steps and their interview, which catches damage but not forgery.
- Only tested: that no tab erases another's steps; that steps give way in a full storage; and that **Start over** is on offer when it should be and leaves nothing.

**Saves** (`saving`)
- Proved of every interview, and checked on loading: the rules on ancestors and descriptions, and that the chain, parents, facts and descriptions refer to nobody who has left the family.
- Only checked on loading: that everyone is linked to you, no marriage is listed twice, someone has any name that's being asked about, and the numbers that order the generations are in range.
- Only tested: that a save which passes can be shown.

**How the tests work**
- Plain models check these things in random families: terms by blood, step-cousins, cousins-in-law, the arithmetic, the gold cards, whom the page offers and whom a removal would cut off.
- The choice between two ties by marriage is tested for each pair with up to four generations a side. Other terms by marriage are tested by examples, and for agreeing from both sides. Chained terms and the highlighted lines are tested by examples.
- Random chains and names check the rules on names and punctuation.
- Two tabs take random steps, and what's saved is compared with one plain timeline (`tabs.tests`).
- A simulated user answers from her real family, in which no couple are blood relatives (`honest.tests`). She goes by parents, children, spouses and siblings, and may use any name that two such relatives don't share. She must always have a true answer, reach whom she meant, and see nobody whom she has mentioned drawn twice.

## The code

    stet prove          # proves the claims
    stet test           # runs the tests
    stet release        # writes the site to site/dist

It's all in site/src.

| Part | Files |
|-|-|
| The family | `ancestry`, `pedigree`, `origins`, `names`, `family`, `denials`, `merging`, `removal`, `editing` |
| Terms | `cousins`, `blood`, `kinship`, `route`, `terms`, `verdict`, `roster` |
| Reading a typed chain | `phrase`, `punctuation`, `vocabulary`, `typed_name`, `card_name`, `refusal` |
| The interview | `words`, `links`, `fitting`, `doubts`, `interview`, `prompts`, `wording`, `sample` |
| The drawing | `generations`, `seating`, `layout`, `drawing` |
| State | `history`, `saving`, `store`, `session` |
| Views | `app`, `masthead`, `link_picker`, `question_card`, `verdict_card`, `person_editor`, `whos_who`, `stage`, `tree` |

A file's tests are beside it, under the same name. The page tests that span several files go by subject, in `known_people`, `punctuated_chains`, `refused_chains`, `remove_button`, `tabs` and `older_saves`. All the page tests share the helpers in `visitor.tests`.

It uses Stet's look, icons, dialog, data_table, toasts and zoomable. It leaves undo, whose history has no way to be saved or to list its steps. It leaves tree_view, which draws an outline where each item has one parent, and panes, since the drawing zooms and the interview has one comfortable width. It leaves combobox too, because a typed chain is a phrase and not a pick from a list.
