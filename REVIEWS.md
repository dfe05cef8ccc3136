# Reviews

Bugs 1 to 3 below have been fixed since, and so have three of the gaps: "A damaged save can't be cleared at once", "A comma doesn't end a name" and "A stop makes a second person". The owner has left the other gaps as they are, and README.md's limits give them.

## 2027-01-08, of e2b3e8c

I drove the built page in Chromium. I tried the ticket's six cases, removing parents and guessed cards, merges and loops, odd names, double clicks and taps, two tabs, reloads, a damaged save, a full storage, and families of up to 97 people. I also ran 8,931 random interviews with many removals, in a test that isn't committed. In those, every answer on offer could be given, every save loaded, and nothing panicked. Once the questions were answered, I saw no wrong term for what had been entered, and nobody was merged or removed unasked.

### Bugs

**1. Picking a card in a second tab erases every saved step, so a removed person is lost for good.**
- Input: open the empty page in two tabs. In the first, follow "my sister Liz", "my sister Lizz" and "my brother Ben" (Both parents, each time), and remove Lizz. In the second, pick Liz's card. Reload the first, and press Undo twice.
- Right answer: the first Undo takes back the pick, and the second brings back Lizz. README.md says that Undo outlasts a reload for the latest 50 steps, and the ticket relies on that in place of a confirmation. The only exception for tabs is about what another has done since this one was loaded, and this one was loaded after all of it.
- What it did: Undo took back the pick, and was then disabled. The eight earlier steps were gone from the storage, and Lizz with them, with no message.

**2. An exclamation mark that ends a phrase becomes part of the name.**
- Input: follow "my sister Liz!" (Both parents), then "Liz's son", and then "my sister Liz".
- Right answer: she's called Liz, and both later chains find her. README.md says that a typed name leaves out the punctuation that ends the phrase, as it does for "Liz.".
- What it did: it named her "Liz!", and then said "Nobody is called Liz yet." The last chain didn't offer her. After "Both parents" there was a second sister, and Who's who listed both. A final ";", "…", "?!" or "。" stays in a name too.

### For the owner to decide

I saw each of these. They're known limits, or could be meant, but could hurt a user.

- **Looking at a card counts as a step.** After an Undo, picking one erases all that Redo could bring back. Fifty picks after a removal, and a reload, put that removal beyond Undo.
- **With the storage full,** a removal is saved without its step, and with no warning. After a reload it can't be undone.
- **A damaged save can't be cleared at once.** Its names stay in the storage while the page is empty and **Start over** is disabled.
- **Removing a parent of full siblings** makes the cards read "half-sister" or "half-first cousin" until the question about them is answered. Either answer draws a new parent.
- **A mistaken card with a branch can't be removed** until the whole branch has been, which is README.md's open question. **Edit** did merge Lizz into Liz, as "Liz / Lizz", though the ticket says that it won't. The note by the disabled button could point to that.
- **A name that a chain gave you can't be seen or corrected.** After "my mother's daughter Liz" (You), "Liz's son" is your own son, and your **Edit** has no field for the name.
- **Some links still pass as names, and get a confident term.** "My Cousin In Law" is a first cousin called "In Law", and "My Sister Rosas Son" and "my sister Liz and her ex-husband" are sisters.
- **Who is who isn't always asked.** "My cousin Tom's daughter" goes to the Tom who's drawn, though you may mean another, and "my cousin's husband" is never asked to be you.
- **A deep family is slower than README.md says.** With four generations of unnamed ancestors for you and your wife (62 people), a step took up to two seconds, and not a quarter of one.

## 2027-01-08, a second look, of d6eb3d7

The code hasn't changed since the review above, so its two bugs stand. I looked where it didn't.

In Chromium, I tried saves and steps that two older builds wrote, names given under **Edit**, some 50 odd phrases, chains of 30 generations, a family of 159 and its printout, small screens, the keyboard, zooming, the Back button, and a storage that's blocked or too full for the family. The old saves opened with their steps, the printout had every row, and the page said so when it couldn't save.

I also had a truthful user give 20,000 interviews with all the words, such as "cousin", "stepson" and "sister-in-law", which `honest.tests` leaves out. A third of them allowed removals, and no couple were blood relatives. She always had a true answer and reached whom she meant, and she saw no false tie and nobody whom she'd mentioned drawn twice. That test isn't committed.

### Bugs

**3. A chain can't begin with a card's name that starts with a question mark, and may start from someone else.**
- Input: follow "my mother's father", and name him "? Smith" under **Edit**, as one does for an unknown first name. Follow "? Smith's sister". Then follow "my son Smith", and "? Smith's sister" again (Both parents).
- Right answer: both chains start from the grandfather, and she's your great-aunt. README.md says that **Edit** takes any name, that a chain can then begin with it, and that names match whole.
- What it did: first it said "Nobody is called Smith yet." The second time it started from the son, added a card, and said "She is your daughter". A card called "?" can't begin a chain either.
- A name that ends in a question mark or a stop fails too, when it's typed alone. With a card called "Wm.", the chain "Wm." gives "Nobody is called Wm yet.", though a name alone otherwise goes to its card. So does "Liz?".

### For the owner to decide

I saw each of these too.

- **A comma doesn't end a name.** After "my aunt Rosa's son Tom", "my aunt Rosa, Tom's mother" adds a second aunt called "Rosa, Tom", and says "She is your grandmother". That follows README.md's rule, but it's an ordinary way to speak of someone.
- **A stop makes a second person.** "My brother Wm.'s son" names him "Wm.", and "my brother Wm." then adds a brother "Wm" without offering the first. So does "my brother Tom Jr" after "my brother Tom Jr.".
- **A wrong "Only your mother", or a wrong "No" to a marriage, can't be corrected in place.** Entering the right link draws the person twice, and **Edit** refuses to merge the two. That leaves undoing all the work since, or removing people and entering them again.
- **Save drops a merge that's been picked.** Under **Edit**, choose someone in "The same person as" and press **Save**. The dialog closes with no message, and there are still two cards.
- **Seen from goes back to you unasked,** when you save a name or answer a question. Picking a card can itself raise one, such as "Did Liz and Joe marry?" when you only wanted to see what Joe is to his son.
- **A large family can't be read on a phone.** With 159 people, a card is 30 pixels wide at the greatest zoom. When zoomed in, Tab also moves to cards that stay out of sight.
- **A merged name of over 40 characters can't be corrected** without cutting it to 40, as with "Margaret Elizabeth Anderson / Peggy Elizabeth Andersen".
- **A pasted chain is cut at 200 characters,** with no message. If the cut falls between links, the term is for someone partway along.
- **"I'm not sure" of the side is no help once one parent is drawn,** though README.md says both. After "my mother", "my grandmother" (I'm not sure) asks whether that parent is your mother or someone else.
