# How Are We Related

A page that tells you what to call a relative whom you can only describe the long way round, such as "my grandmother's brother's stepdaughter". It draws the family as you go, asks about each link that could mean more than one thing, and gives the English term from both sides, with the shared ancestors in gold.

- Add a link with a button, or type several at once. Words that begin with "my" start a new chain in the same family.
- A name may follow a word, as in "my aunt Rosa's son Tom". It begins with a capital, or a letter that has no case, and runs to the next "'s" or the end, for 40 characters at most. After a name's s, an apostrophe alone does as well, as in "James' son". A chain may also begin with a name that's on a card, as in "Rosa's husband Al", or be that name alone, even if it's a word too, or has a possessive or any other punctuation in it. Names match whole, ignoring case and a final stop.
- Before a word adds anyone, the page offers those whom you've mentioned and who already are that relative. It goes there unasked if just one of them has the name that you typed, or if "mother" or "father", with no name, can only mean one drawn parent. "Someone else" counts as "No, someone else" for each person who was offered.
- **Who's who** lists everyone whom you've mentioned, with the terms both ways, and can be printed.
- Pick any card to see that person's term, or to go on from them. **Seen from** gives everyone's term from someone else's side.
- **Edit** names a person, or says that two cards are one person, even if you had answered "No, someone else". It reminds you of each such answer first, and the merge withdraws just those.
- **Remove this person**, under **Edit**, takes out that one card with its ties and the answers about it, and the chain goes back to you. It doesn't ask first, since one **Undo** brings it all back. Your own card has no such button. If the person is someone else's only link to you, the button is disabled, and a note says whom to remove first.
- The family is kept in your browser and sent nowhere.
- **Undo** and **Redo** outlast a reload, for the latest 50 steps and any that you've undone, whichever tab made them. When another tab takes a step, an open tab can't undo or redo until it's reloaded or takes a step of its own.
- **Start over** leaves nothing of the family in the browser's storage. It can be undone until the page is reloaded. On an empty page, it's on offer whenever anything of a family is still stored, such as its steps or a damaged save. Clearing a damaged save can't be undone.

It's written in Stet, whose pages are experimental. This one has only been tried in Chromium.

    stet run --watch    # serves the page, and needs Node 22.15 or later
    stet prove          # proves the claims
    stet test           # runs the tests
    stet release        # writes the site to site/dist

## Limits

- "Is this the same person?" isn't asked across generations, about two people whose names differ, or where a yes would marry blood relatives. So "my cousin's husband" is never asked to be you. Those merges can be made under **Edit**.
- Only the question about a word's side has "I'm not sure", and it's no help once even one parent is drawn. After "my mother", "my grandmother" then asks whether that parent is your mother or someone else.
- There's no divorce or adoption. Your father's former wife is your stepmother, and an adoptive parent counts as blood and takes one of the two places for parents.
- "My cousin Tom" always means the cousin Tom whom you've mentioned. To add a second, go by his parent, as in "Dan's son Tom", or leave the name off and give it under **Edit**.
- A name that's typed after a word can't include, as a separate word, a relative in lower case, or "removed" in any case. So "my sister Rosas son" and "my cousin Tom once removed" are refused, while "my father Son Minh" is followed.
- Nor can it have a comma, a semicolon, a colon, or a dash between spaces. So "my aunt Rosa, Tom's mother" is refused, and the page says which mark it was. A comma may come before the name, as in "my aunt, Rosa", or just before "Jr" or "Sr". **Edit** takes any name, and a chain can then begin with it.
- Some links still pass as names, and get a term. "My Cousin In Law" is a cousin called "In Law", and "My Sister Rosas Son" and "my sister Liz and her ex-husband" are sisters.
- A pasted chain is cut at 200 characters, with no message, so the term may be for someone partway along.
- A name that a chain gave you can't be seen or corrected. A merged name of over 40 characters can't be corrected without cutting it to 40.
- A wrong "Only your mother", or a wrong "No" to a marriage, can't be corrected in place. You have to undo back to it, or remove people and enter them again.
- A mistaken card with a branch can't be removed until the branch has been, which may include a parent who was only drawn for siblings to share. If it's a second card for someone, **Edit** may be able to merge the two.
- Removing a parent of full siblings makes them read as half-siblings until the question about them is answered.
- Under **Edit**, **Save** drops a merge that's been picked, with no message.
- **Seen from** goes back to you when you save a name or answer a question, and picking a card can raise one.
- Picking a card counts as a step. So it erases what **Redo** could bring back, and 50 picks and a reload put a removal beyond **Undo**.
- With the storage full, a removal may be saved without its step, and with no warning.
- A browser has no lock on its storage, so if one tab takes a step at the very moment that another is saving, steps can be lost.
- A large family can't be read on a phone, even at the greatest zoom. When zoomed in, Tab also moves to cards that are out of sight.
- No size is set for a family, but a large or deep one is slow. In the built page, a step takes up to two seconds with four generations of unnamed ancestors for you and your wife, which is 62 people. With named descendants, it takes about a tenth of a second for 60 and a second for 145.

## The rules that it keeps

The proofs cover how each answer is worked out, and how the family changes. These things are only tested, for every rule below:
- that the page hands the proved code the right people, and draws the answer that it gets;
- that a button waits for your click;
- that nothing crashes or hangs;
- reading what you type, matching names, which questions are asked, the layout, and storing the family.

Proofs about what a button or a form can do also rest on Stet's experimental model of pages.

A *tie* is a link to a parent. A *fact* is anything else that's been said of two people, such as that they married, or that they're different people. A *guessed* parent is one who was drawn only for siblings to share. Anyone counts as *mentioned* once a word has reached them, a chain has gone on from them or their details have been saved, and stays so through any merge.

**Nobody can become their own ancestor** (`pedigree.stet`, `ancestry.stet`).
- Proved: no line of parents comes back to where it began, and nobody has three parents or the same one twice. That check refuses a new parent only for a loop or a third parent.
- Only tested: that a possible merge is accepted.

**Nobody is described as their own relative** (`origins.stet`, `family.stet`, `removal.stet`).
- Proved of every family, after any merges and removals: if one person is described as another's relative, and that one as a third's, and so on, it never comes back to the first.
- Only tested: that the descriptions are true, and end at you.

**No tie is dropped or invented** (`pedigree.stet`, `family.stet`).
- Proved: adding a parent adds that one tie, and recording a fact adds that one fact. Withdrawing answers removes just those facts, and a removal just that person's ties and facts. Apart from a merge, nothing else alters anyone's parents or forgets a fact.
- Proved: a merge hands all of one person's parents, children and facts to the other, and changes no other tie. The card keeps any sex that was stated, and both people's names, unless they match.
- Proved: if a parent or a merge is refused, the family stays as it was.
- Only tested: that each word and answer adds the right ties and facts, and no others, so that no marriage is made up; and that a merge under **Edit** keeps the details that were just entered there.

**Cousin degree and removal follow from the generations to the nearest shared ancestor, and agree from either side** (`cousins.stet`, `route.stet`, `terms.stet`, `verdict.stet`, `drawing.stet`).
- Proved: if two people share an ancestor, the nearest is found, with the true count of generations to each of them. The degree is the smaller count less one, and the removal is the difference.
- Proved: both people get the same ancestor, degree and removal. The order in which the family was entered can't change the degree or the removal.
- Proved, for cousins by blood who aren't married to each other: the term and the sentence in return both end with that degree and removal.
- Proved, for any blood relatives: the arithmetic for cousins has the two counts, the degree and the removal, and closer kin get none. The gold cards are exactly the people who are that many generations above each of the two. A direct line has none.
- Only tested: the English for the numbers, such as "second" and "twice removed", and for closer kin; half and double; the term for cousins who have married; step, in-law and chained terms; the terms on the cards; the labels and reasons under a term; the highlighted lines; and which cards are gold where there's no blood tie.

**Two people are never merged without your say** (`interview.stet`, `fitting.stet`, `doubts.stet`, `prompts.stet`, `app.stet`).
- Proved: cards are merged only by a choice on the question card or by the merge form under **Edit**, and each makes exactly the merges that were planned for it.
- Proved: a choice that merges begins "Yes, that’s", and joins the person in question with the one that it points to. The form joins the person being edited with the one who's picked. Either may make other merges first, which is how it takes parents with it.
- Proved: "Same person?" offers no merge of two cards whose names were found to differ.
- Proved: a word, or a link inside one, leads to someone who's been mentioned only if you pick them, or in one of two ways without a question:
  - They alone have the name that you typed, among those who were found to fit and whom you haven't declined.
  - The word is "mother" or "father" with no name, they're a parent of that sex, and any other parent is drawn with the other sex.
- Proved: a link reaches a guessed parent without a question only if both parents are drawn, and the word doesn't fit the other one.
- Only tested, of merges: that each button gives its own answer and names the right person; that the other merges are just of parents, and are spelled out; and that the true way of pairing the parents is on offer.
- Only tested, of words: which sex a word fits; finding who fits, and whom to offer; and that the page does go without a question where it may.

**Nobody is removed unless you press their button** (`family.stet`, `removal.stet`, `interview.stet`, `person_editor.stet`, `app.stet`).
- Proved: only **Remove this person** makes a removal. No word or answer takes anyone away, apart from the merges above. **Undo**, **Redo**, **Start over** and a change in another tab replace the whole family, and aren't covered by this.
- Proved: a removal takes out one person, who is never you, and the chain goes back to you. A refused removal changes nothing.
- Proved: everyone else keeps their name, their sex, and every tie and fact that isn't about that person, and gains none. An older save's "No, someone else" may be marked as that answer. A term that ran through the person can still change.
- Proved: removing the last relative can't be taken for **Start over** when the steps are saved.
- Checked on every removal: that everyone else is still linked to you. Finding who would be cut off is only tested.
- Only tested: that any other removal is accepted; which facts are marked as answers; the new words for those who came up through the person; that no later question is about them; and that one **Undo** takes a removal back, even after a reload.

**Reaching someone who fits adds nobody, changes no tie and loses no name** (`interview.stet`, `names.stet`).
- Proved, of the step that reaches them: everyone's parents stay as they were, and so does every other card. Their card keeps its name, and gains the typed one unless that matches it.
- Proved, of that step too: each person whom you declined for that word or link gets a "No, someone else". No other kind of fact is added, and none at all if you declined nobody.
- Only tested: keeping track of the typed name and of whom you declined; that nothing happens besides that step; and that the person takes the word's sex.

**A chain that begins with a card's name never starts from someone who doesn't answer to it** (`phrase.stet`, `interview.stet`, `prompts.stet`).
- Proved: a name is read at the start of a chain only if someone answers to it. If the chain goes on without a question, that's from someone who does, and "Which … do you mean?" offers nobody who doesn't.
- Only tested: that the name which is read is the one that you wrote, with all its punctuation; which names match; and that the chain goes on from the one whom you pick.

**A refused chain changes nothing** (`link_picker.stet`, `phrase.stet`).
- Proved: nothing that you type as a chain is followed unless all of it was read without a refusal.
- Only tested: which chains are refused, and that a refusal leaves what's stored as it was.

**Who's who lists each person once, with the term on their card** (`roster.stet`).
- Proved: it has one row for each mentioned person but the one it's seen from, and no others. A row has the term that's worked out for that person, and the one in return. For cousins by blood who aren't married to each other, both end with the same degree and removal.
- Only tested: that the cards show those same terms, the order, the names, and how the list looks on a phone and in print.
- Only tried by hand: that **Print** starts a printout, and that a long one runs on over the sheets.

**No answer is withdrawn unless you were shown it** (`denials.stet`, `merging.stet`, `interview.stet`, `person_editor.stet`). Removing a person is the exception, since the answers about them go too, and aren't listed first.
- Proved: only a merge under **Edit** withdraws facts, and the note by its button has a reminder of each. No choice on the question card does.
- Proved: the merges that are worked out for **Edit** withdraw only facts that two people are different. That the form passes them on unchanged is only tested.
- Only tested: the words of the reminder; that those facts are answers of "No, someone else", and not what a link said; that they're just the ones in the merge's way; that the merge is offered; that the other refusals stay; and that the interview doesn't ask about such a pair again.

**Undo and Redo only bring back an interview as you had it** (`history.stet`, `saving.stet`).
- Proved: each moves one place along the recorded steps, and changes none of them.
- Proved: of the steps that a tab holds, it picks for saving all that can be redone, and at least the latest 50 that can be undone, but none from before **Start over**. Each step that's loaded passes the checks on a save, below.
- Checked on loading: a checksum of the steps and their interview. It catches damage, but not steps that were forged along with it.
- Only tested: that each change is recorded, and the earlier steps are kept; that they outlast a reload; that they give way to the family when the storage is full; that **Start over** is on offer whenever a family is stored, and leaves nothing of it; and that no tab erases another's steps.

**A damaged save isn't loaded** (`saving.stet`). The page says so and starts afresh, and **Start over** clears it. But a save that's been changed into another possible family is loaded as that family.
- Proved of every interview, and checked whenever one is loaded: the rules above that nobody is their own ancestor or is described as their own relative, and that the chain, the ties, the facts and the words that describe people refer only to those who are still in the family.
- Only checked on loading: that everyone is linked to you, no marriage is listed twice, someone has any name that's being asked about, and the numbers that order the generations are in range.
- Only tested: that whatever the page saves passes those last checks, and that a save which passes them all can be shown.

**How the rest is tested.**
- Terms by blood, the step-cousins and cousins-in-law that are shown, the arithmetic and the gold cards are compared with a plain model in random, intermarried families. There are plain models too for whom the page offers, and whom a removal would cut off.
- The choice between two links by marriage is tested for each pair with up to four generations a side. The other terms by marriage are tested by examples, and for agreeing from both sides. Chained terms and the highlighted lines are tested by examples.
- Random chains check that "James'" is read just as "James's" is, and that a relative in lower case, "removed", or a second name after a comma is never taken into a name.
- Random names that are full of punctuation have to begin a chain as they're written, and a chain has to read the same whatever marks end it.
- Two tabs take random steps, undo, redo, start over and reload, and what's saved is compared with one plain timeline (`tabs.tests`).
- The questions are put to a simulated user who knows her real family, in which no couple are blood relatives (`honest.tests`). She goes by parents, children, spouses and siblings, and may use names, except one that two such relatives share. She must always have a true answer, reach whom she meant, and see nobody whom she has mentioned drawn twice.

## What it decides where the brief is silent

- **Nearest** means the fewest generations on both sides together. Among equals, it's the ancestor who is fewest generations from either one of the two people, so 2 and 4 beats 3 and 3. Only then does the one who came up first count. Step and in-law terms go by the same rule, counting from the two people themselves, and if that's one ancestor, by the marriage that came up first. Co-parents-in-law have no such ancestor, and so come last among equals. The page gives the nearest tie by blood and the nearest by marriage, and leaves out any that are more distant. If there's a tie by blood, the cousin arithmetic and the gold cards are about that one.
- **Step** terms count a stepparent as a parent, so a great-uncle's stepdaughter is a step-first cousin once removed. **In-law** covers a spouse's kin, your kin's spouses, and a spouse's sibling's spouse. Where English has no word, terms are chained, as in "sister-in-law's mother".
- **"Is this the same person?"** is asked about people in the same generation, or with the same partner. It isn't asked if a yes would make a couple of blood relatives, or give someone two mothers or two fathers who aren't known to be married and aren't likely to be one person themselves. Nor is it asked if a yes would join two named people with no name in common, even as parents that the merge takes with it. Those merges can be made under Edit.
- **A merge takes parents with it** where there would otherwise be more than two. If they could pair up in more than one way, you choose which.
- **Only "No, someone else" can be taken back by a merge.** A loop of ancestors, two stated sexes, two people who were entered as one child's parents, a married couple, someone who was entered as the other's sibling, and any other answer still refuse it. Two cards that became a child's parents only through a merge can be one person, so a No about them can be taken back. So can the "Someone else" that added a second parent, until another link or answer makes the two a couple. If one pairing of the parents needs no answer withdrawn and another does, both are offered.
- **An older save** doesn't say which of its facts came from that answer. It's taken to be all those that no pair of parents or siblings could explain. A removal doesn't change which those are.
- **A removal never cuts anyone off** from you, and leaves no blank card in the gap.
- **After a removal,** anyone whose words no longer lead to them gets new ones, by way of a parent, a sibling, a child or a spouse. So without Tom, "Tom's sister" is "Rosa's daughter". What was said about the others stands, so a removed child's parents are still two people.
- **Removing a parent** can reopen a question about their children, such as who the other parent is. Siblings who are left with one parent are asked whether they share one or both, and either answer draws a new, unnamed parent.
- **The family matters more than its steps.** Saved steps that are damaged, or that belong to another interview, are all dropped with no message. If they don't fit in the storage, the farther half is left out until they do. So if there's no room for even one, a removal can be undone only until the page is reloaded.
- **Names.** A merged card keeps both, as in "Peggy / Margaret", and answers to either. It doesn't repeat a name that it has. Yours is always shown as "You", though it answers to any name that a chain gave you. Namesakes are told apart by the words that led to them, as in "John (your father)".
- **A chain** leaves out any run of . , ; : ! ? … 。 ！ ？ at its end, along with any spaces in it. **A typed name** keeps the stop after an initial, "Jr" or "Sr". The "'S" of "O'Shea" doesn't end it, and nor does the apostrophe of "Lil' Joe". The one in "James'" ends it before a comma, a stop or a question mark too, as "'s" does. Straight and curly apostrophes match each other, and so does any spacing. A final stop is one ".", so "Wm" matches "Wm.", but "Liz" doesn't match "Liz..." or "Liz?".
- **A chain that begins with a name** starts from the longest one that's on a card and is followed by a possessive, or by nothing but closing marks. So "Liz?!" goes to a card "Liz?" before a card "Liz". Only if there's none are the stops, commas and question marks in front left out. A name after a word always loses its closing marks, so "my daughter Liz?" doesn't find the card "Liz?".
- **A relative in a name** is any word that a chain takes, including "mom", "nan" and "sons". Any punctuation separates words, except a hyphen or an apostrophe inside one. So "Liz (her husband)" is refused, but "Ji-son" isn't, and nor is "Liz and her ex-husband". "Removed" is refused next to a hyphen too.
- **A mark in a name** includes the Chinese, Japanese and Arabic forms of a comma, a semicolon or a colon, and a dash of any length. If a name has both a mark and a relative in it, the refusal is about the mark.
- **Who fits a word** goes by the meanings that the page offers for it, so your wife's aunt doesn't fit "my aunt". A half-sister fits "sister", and so her children fit "niece". Nobody is their own relative. A question about a parent still offers those who are drawn but haven't been mentioned.
- **Who's who** counts a sibling's parent as having come up when the card was drawn, though you may have mentioned them later.
- **A save that's waiting on a question** which is no longer asked goes on with its chain.
- **Parents aren't assumed to be married.** That's asked when it would give you a term for the person at the end of the chain. **Seen from** asks nothing, but says which marriages a term would need. A marriage counts even if it has ended.
- **Siblings' parents** are drawn as a mother and a father until you say otherwise. An adoptive parent is entered as a parent.

## The code

It's all in site/src, with the tests beside it.

| Part | Files |
|-|-|
| The family | `ancestry`, `pedigree`, `origins`, `names`, `family`, `denials`, `merging`, `removal` |
| Terms | `cousins`, `blood`, `kinship`, `route`, `terms`, `verdict`, `roster` |
| The interview | `words`, `phrase`, `links`, `fitting`, `doubts`, `interview`, `prompts`, `wording`, `sample` |
| The drawing | `generations`, `seating`, `layout`, `drawing` |
| State and views | `history`, `saving`, `session`, `app`, `masthead`, `link_picker`, `question_card`, `verdict_card`, `person_editor`, `whos_who`, `stage`, `tree` |

It uses Stet's look, icons, dialog, data_table, toasts and zoomable. It leaves undo, whose history has no way to be saved or to list its steps. It leaves tree_view, which draws an outline where each item has one parent, and panes, since the drawing zooms and the interview has one comfortable width. It leaves combobox too, because a typed chain is a phrase and not a pick from a list.
