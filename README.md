# Kerning Pairs into Classes

A web page for type designers. It condenses thousands of kerning pairs into classes, adjustments and exceptions, and points out the accented letters that were forgotten or adjusted inconsistently. It has no server, and the list stays in the browser. It's written in Stet, whose pages are experimental, and has been tried only in Chromium.

    stet run --watch    # serves it at http://127.0.0.1:8080
    stet test           # needs Node 22.15 or later, and Chromium
    stet prove
    stet release        # writes the site to site/dist

## Using it

It opens on a made-up example. Press **Paste your own list**, and go through the stages. Undo takes back the last hundred changes, until the page is reloaded. What you type without leaving the list is one change, but replacing or deleting the whole list starts another. In the list, Ctrl+Z and Ctrl+Shift+Z take smaller steps: a paste, a typed line or a slip at a time, with the decisions that the list then had. They go back up to a hundred of those, and stop at any other change, such as a verdict, a file, **Clear** or the Undo button.

1. **List.** Paste or open pairs such as `A V -80`, `ÁV -80`, `Aacute,V,-80`, `KPX A V -80` or `pos A V -80;`. You can also set the units per em, and choose a font file to see the pairs in.
2. **Names.** `Á`, `Aacute` and `uni00C1` become one letter, unless you keep two glyph names apart. `Tcommaaccent` and `uni021A` start apart, unless you join them.
3. **Duplicates.** The last, the first or the most common value wins, or the one that you click.
4. **Oversights.** Each accented letter is compared with its plain one, unless the plain pair looks like the slip. Accept or reject a suggestion whole, or pair by pair. The stage says how many unknown names weren't checked, and how many accented letters weren't for lack of a plain one.
5. **Classes.** Slide the tolerance, and see the result on a map, in a line of proof text and in tables. Round the adjustments, make classes of your own there, or paste another weight's.
6. **Export.** Take an OpenType feature file, a UFO's `groups.plist` and `kerning.plist`, or the flat pairs. The stage warns of glyph names that were merged, since such a glyph gets no kerning in your font.

### Round numbers

**Round to**, beside the slider, is Off, 5 or 10. It takes each adjustment and exception in the result to the nearest multiple, and halfway goes away from zero. Your list, the oversights and your verdicts stay as they are.

- **Rounding never takes a pair beyond the tolerance,** since no pair moves further without approval, and choosing 5 or 10 isn't approval. If the nearest multiple would, the rule takes the one on its other side. If that would too, the rule stays as it is, and the page says how many did. So at ±0 nothing is rounded. At ±10, the example has 2 such rules with 5, and 9 with 10.
- A pair is measured from its value in your list, or from the fix that you accepted, so grouping and rounding share the one tolerance.
- Rounding changes no class, and adds or removes no rule. It never adds exceptions to make a class round, and a multiple that doesn't fit in a font's 16 bits isn't used.
- The choice is one step of Undo, and is saved. It isn't a decision, so another font's list keeps it. **Clear** and "Load the example" put it back to Off.

### Classes of your own

A class of yours has a side, a name and at least one letter. Under the map, press **New class**, or press any class's name to keep it as yours, add letters, take one out, rename it or release it. Editing a found class first makes it yours.

- Adding a letter takes it from any other class on that side, and a class that loses its last letter goes. A letter that you take out is *left out*: it has no class on that side until you add it to one or release it. The page groups the other letters, and never adds one to a class of yours.
- Yours are in the map, the tables and the exports at every tolerance, even with one letter or no rule. Each says how many exceptions name one of its letters on that side. Oversights take no notice of them.
- A name is ASCII letters, digits, `_`, `.` or `-`, and no two of yours on a side share one. A found class whose name you've taken gets `_2`, or the next free number.
- **Paste classes** reads the `@L_` and `@R_` classes of a feature file, or the `public.kern1.` and `public.kern2.` groups of a groups.plist. They replace all your classes and left-out letters. Empty ones are skipped, and all else is ignored. The whole text is refused if it has no such class, one can't be read, a name comes twice on a side, or a letter is in two classes on a side.
- A letter that neither your list nor your character set has is *waiting*. It isn't exported until it turns up, and nor is a class whose letters are all waiting.
- A letter's place follows it to a new name, as its verdicts do. If two placed glyphs become one letter, it goes where its present name was placed, or else where you last placed one of them.
- Each edit or paste is one step of Undo, and is saved. It's a decision, unless it's a release, so another font's list starts without it.

## The rules that it keeps

The search for classes only proposes. A small proved step then expands the proposal, and adds an exception for any pair that would move too far.

In these rules, *the pairs* are those left once the names are unified and the duplicates settled. A *fix* is a suggested change to one pair, and a *verdict* is your accepting or rejecting it. A *written zero* is a pair that's listed with 0, as opposed to a missing one.

Each rule is proved, except where it says otherwise. A proof covers one stage, given what the stage before hands it. What the proofs take on trust is under "Only tested" below.

**The result** (`condense`, in approval.stet)

- **At zero tolerance, with no fix accepted, expanding the result gives every pair exactly.** That includes the pairs with no adjustment, listed or not.
- **At any tolerance, each pair ends within it** of its own value, unless a fix for that very pair is both suggested and accepted.
- **An accepted fix that's still suggested is applied:** its pair ends within the tolerance of the new value.
- A fix that you accepted while a pair was missing doesn't apply once that pair is a written zero.
- **A letter is in at most one class on each side, and no two classes on a side share a name.** (`Classes.list`)
- The list of moved pairs has every pair that grouping or rounding moved, with its right values, and no other. An accepted fix isn't a move, and its pair is measured from the new value. (`moves`)
- The count of rules over the slider never rises with the tolerance. (`climb`) That it's the number of rules in the result is only tested.
- **pairs.txt is written from the pairs that end with an adjustment, and the written zeros.** So at zero tolerance, with no fix accepted, that's all the pairs and no other. (`flat_pairs`)

**Rounding** (`round` and `condense`)

- **The rules for the result hold with Off, 5 and 10 alike.**
- **Each rule gets the nearest multiple that keeps all its pairs within the tolerance.** Of two that are equally near, it gets the one further from zero. If there's no such multiple, it stays as it was.
- Rounding changes no class, and adds or removes no rule. With Off it changes no value.
- Editing the list never changes **Round to** or the tolerance. (`Project.set_list`)

**Your classes** (`Step.draft`, `Places.over` and `OwnClasses.places`)

- **At every tolerance, each class of yours is in the result under your name, with exactly your letters apart from waiting ones. A left-out letter is in no class.** That holds even while the page is regrouping.
- The rules for the result hold whatever classes you make. The tolerance is kept by adding exceptions, and never by changing a class. (`condense`)
- When a found class is renamed because you've taken its name, it's neither merged with another nor split.
- A letter goes where you put it under its present name, or else where you last put it under another. It's waiting just when neither your list nor your character set has it.
- A refused edit or paste changes nothing.

**Names** (`unify`)

These are about the names in your list. A name that's only in a class of yours can be exported under another with no warning.

- Every line that was read is kept, in its place and with its value. A spelling gets the same name on every line.
- **A glyph name that's kept apart keeps its name, and no other glyph name is merged into it.**
- `Tcommaaccent` and `uni021A` are kept apart in that way if both are listed and you haven't joined them, except that `uni021A` may take in the letter's other names. So are `tcommaaccent` and `uni021B`.
- All the other spellings of a letter share one name. It's a glyph name that the list has for that letter, or the standard name if the list has none.
- **No line goes to another letter:** its new name means the same letter as its spelling did, or is that letter's standard name.
- No two glyphs get the same label on the page. (`Alphabet.label`) Labels can still look alike, as Latin and Cyrillic ones do, and the map cuts long ones short.
- The Names stage is given every spelling that's renamed, with the name that's really used.
- The Export stage is given every glyph name that's exported under another, with that name, and no other. (`merged_names`)

**Duplicates** (`settle` and `conflicts`)

- No pair is lost, and each gets a value that it was listed with.
- **A value that you clicked wins,** for as long as the pair is listed with it under the same names. A pair with no click gets the last, the first or a most common value, as you chose.
- **A click never passes to or from a glyph that's kept apart, or between twins that you haven't joined.** Nor does it take back such a glyph's click. (`carried_over` and `choose`)
- Every pair whose lines disagree is reported as a conflict, with all of those lines.

**Oversights** (`find`, review.stet and renaming.stet)

- Accepting, rejecting or reopening an oversight does that to each of its fixes, and to no other. (`decide`)
- Clicking one fix accepts it, or rejects it if it was accepted. The oversight's other open fixes are rejected, and nothing else is accepted or taken back. (`toggle`)
- The two buttons beside the map decide an oversight's open fixes, and change no verdict that was already given. (`decide_rest`)
- A verdict counts only for the very change that it was given for. It can follow a letter to a new name, but never to or from a glyph that's kept apart. (`carry_over`)
- **Nothing is suggested from a value that you've corrected.** Each suggested value is that of another pair in its family, whose own change you haven't accepted. (`find`)
- "Accept the likely ones" accepts every open fix of a likely oversight, decides nothing else, and changes no verdict that was already given. (`accept_likely`) It never does any of these:
  - **Change a family whose plain pair may be the slip,** because a rival value is listed at least as often. Families and rivals are defined below.
  - **Give a listed pair a value that's copied from one that you haven't decided.** A missing pair can get such a value.
  - Change a plain pair or a written zero, or leave a pair with no adjustment.
  - **Add a missing pair where the page knows that an accent needs room,** such as `T ä` when `T a` is negative. The exception is a pair such as `Ť ä`, once you've listed `T ä`.
- That last rule doesn't protect every accent. The page knows only a short list of tight spots, without `T ģ` or `f_f ì`. And a pair that you listed can still be tightened, if it looks like a typing slip or a small inconsistency.

**Editing the list** (`Project.set_list`)

- **An edit drops all your decisions if the new list counts as another font's,** compared with the list at your latest decision, however many edits ago that was.
- It also may if the new list counts as another font's compared with the one before the edit. No other edit drops them, though a verdict stops counting once its values change.

**Only tested**

- Reading the list, and reading or refusing pasted classes.
- Which letter a spelling means, which of its names a letter takes, which names are apart, and which letters your list and character set have.
- Which of two equally common duplicates wins, and that a click or a verdict does follow its letter to a new name.
- Finding oversights. The rules above would hold if nothing were ever suggested. So it's only tested which ones are found and which are likely, which letters go unchecked, the suggested values, which spots are tight, and which family a pair is in. The two rules on copied values assume that no plain letter is itself built on another, which is tested too.
- What each edit of a class does, and which number a renamed class gets.
- What counts as another font's list, what counts as a decision, and that the list is noted at each one.
- That the classes are sensible and the rules few. They aren't always the fewest possible.
- The exported text. The proofs stop at the rules and what they expand to (`Kerning.value`). The tests read each format back with a small reader of their own, and no real font compiler has been run on any.
- The stages together. Generated lists go from their text to every export, and are compared with a plain model (round_trip.tests). That the page chains the stages in the same way is tested on examples.
- Undo. Drawn sessions in Chromium test that the button and the keyboard give only a list that you had, and that either brings back a replaced list with its decisions.
- All that the page shows, counts and saves, and that each button calls the rule that it should. Loading a real font for the previews was only tried by hand.

It isn't proved that the code always finishes, or never panics. Indexes, and ranges such as the tolerance's 0 to 40, are checked at run time wherever the compiler can't prove them.

## What was decided, where the brief is silent

- A line that can't be read is listed and left out, and never guessed at. That includes fractions, class rules, rules for a single glyph, numbered glyphs such as `\7` and any name that starts with `public.kern`. A `#` starts a comment at the start of a word, or straight after the adjustment or its semicolon. In `A # -20` and `B# -30` it's a glyph. A comment or an AFM heading that could also be a pair with a known letter, such as `#4 -20`, is listed too.
- A letter takes the glyph name that the list uses most, since that's likely the font's, and on a tie the one that comes first. Names that are kept apart don't count, unless it has no other. One that's only ever typed gets its usual name, or `uniXXXX`.
- Fonts disagree about what `Tcommaaccent` means, so this rule is a guess. In a list that has both it and `uni021A`, they start as two letters, each exported under its own name and compared with T. `Ț`, `U+021A` and the letter's other spellings then go with `uni021A`, and the page calls the other by its name. Joined, they take the name that's used most. The same goes, separately, for `tcommaaccent` and `uni021B`. A list with only one of the two is unified as usual.
- Alternates such as `uni021A.sc` are unified as usual.
- The Export stage counts the glyph names that are exported under another, joined twins among them, and names the first five in the list's order. A name counts once, with or without its slash. Typed letters and `U+` codes don't count.
- Greek and `afii` names, such as `Alphatonos` and `afii10023`, aren't known, and nor is `AEacute`. They're grouped and exported, but aren't checked for oversights.
- **An accented letter is only checked if the list has its plain one, under a name that the page knows.** The page doesn't guess, so `Oacute.loclPLK` needs `O.loclPLK`, and `O` won't do. That goes for Greek too: `uni1F08` is checked beside `uni0391`, but not beside `Alpha`. The Oversights stage counts such letters, and names the first five in the list's order.
- Of duplicates that are equally common, the last wins. If an edit gives a letter another name, a click on its duplicates follows it just when a verdict would.
- The most specific rule wins, as in a UFO. An exception can be for one pair, or for one letter against a class. A letter that's like no other has no class, unless you give it one.
- The tolerance runs from 0 to 40 units. It may give a small adjustment to a pair that had none, and the page says how many. It also applies to accepted values.
- A verdict is on an exact change, and lapses if either value changes, or a pair that was missing is written out as zero. If an edit gives a letter another name, its verdicts follow it, unless either name is kept apart, or is one of the `Tcommaaccent` twins and they aren't joined.
- A list that keeps under half of the old pairs with their values, and is at least half new, counts as another font's. It starts with no verdicts, clicks, names kept apart or joined, character set, classes of your own or left-out letters, and the page says so. Layout, comments and unread lines don't count. Each edit is compared with two lists, and either can show that it's another font's:
  - The list before the edit. If most of that had been cut away, it's taken as it was before the cut.
  - The list at your latest decision, however many edits or reloads ago. A decision is a verdict, a click, a name kept apart or joined, a character set, or an edit or paste of classes. Taking one back isn't one, and nor is a release. A list that had no pairs then is taken as it was before it was emptied, and a project that an earlier version saved goes by its saved list.
  - So emptying the list, or cutting down the one that you decided on, and pasting it back loses nothing.
  - **This is a guess, and has a limit.** If you decide anything while two fonts' pairs are both in the list, deleting one font's is only a cut, and every decision stays. They also stay for a font that has half of your pairs with the same values, or that has nothing but such pairs. Press **Clear** to be sure of a fresh start. The other way round, your own list counts as another font's once you've changed or respelled over half of its pairs with no decision between, or cut it down to a few lines of which at least half are newer than your latest decision. A line that's cut off within its number is a new one. Undo then brings the decisions back.
- "Accept the likely ones" leaves out room that seems to have been left for an accent, a zero that's written out, a pair that only the accented letter has (any that it would set to zero), and an unkerned letter such as Ľ whose mark sticks out. Room and marks are judged by short lists of letters in suspicion.stet, and not from outlines. A missing pair such as `T ä` is "Perhaps deliberate" even if ä has no pairs at all on that side, and the letter's remaining pairs are then "Forgotten".
- Which pair has a typing slip is a guess, made by counting. A *family* is a plain pair and the pairs that differ from it only by accents. A *rival* is another value that matches the plain pair's except for a minus sign or a zero. The family's listed pairs are counted once duplicates are settled, the plain pair among them.
  - If a rival has more pairs than the plain value, the family is compared with the rival, so the plain pair gets a suggestion too. Of several rivals, the one with most pairs is taken, and then the one nearest zero.
  - If it has just as many, the family is still compared with the plain pair.
  - In both cases, each of the family's cards says that the plain pair may be the slip, and "Accept the likely ones" leaves them all to you, even a missing pair.
- A pair with two accents copies the room that one of them seems to have been given, so `Ť ö` is offered the value of `T ö`. If it's listed, its card says "Depends on another pair" where it would have been likely, until you decide `T ö`. Once you accept a change to `T ö`, `Ť ö` is offered the new value, and keeps its own until you accept that. If you take the change back, the earlier suggestion returns, with any verdict that you gave it.
- An accepted change stays accepted for as long as it's suggested, even once it's no longer among the likely ones. Old approvals aren't reopened, including those that an earlier "Accept the likely ones" gave and today's wouldn't.
- In a class of yours:
  - Letters are typed with spaces between. Any word that could be a glyph's name is taken as one, so `DOQ` is a waiting glyph. Names are case-sensitive, and a class whose letters are all waiting still holds its name. **Done** also takes a name or letters that you typed and didn't enter.
  - A character set has just its accented letters, and has them even where the list lacks the plain one. So with Western European `é` is never waiting, and `e` is until it's listed.
  - If the list has only one of the `Tcommaaccent` twins, either name means that one when you add or paste it, unless you give both. After that, a place doesn't pass from one twin to the other until they're joined. A waiting `Ț` goes with whichever turns up.
  - When two placed glyphs become one letter, the place that lost is remembered, and comes back if you separate them. It's forgotten once you place or release that letter, release that class or give its name to another.
  - A pasted class can't be read if it has a range such as `a-z`, another class or a numbered glyph in it, has a bad name, or lacks its `;`. A kerning.plist is refused, as it has no classes' letters. A paste that changes nothing isn't a step of Undo.
- A letter that the list never mentions is only suggested if you choose a character set.
- pairs.txt has a line for a pair that's settled as a written zero and ends at zero, so that pasting it back doesn't make that a missing pair. Any other pair that ends at zero is left out.
- Clear, "Load the example" and opening a file replace the list without asking. Undo brings it back, but a replaced list doesn't outlast a reload.
- Pairs are drawn from left to right.

A list of 2,700 pairs is condensed in about a tenth of a second. With 48,000, an edit takes about a second, and undoing one takes two or three. The browser keeps about 5 MB, and the page says so if it can't save. A list that's been edited since the latest decision takes up twice the room, as both versions are kept.

## Other limits

[REVIEWS.md](REVIEWS.md) asked about each of these, and the owner chose to leave them.

- **Room for accents.** "Accept the likely ones" adds Greek `Τ Ά` at the full value of `Τ Α`, and `Ť ö` at that of `Ť o` if the list has no plain T. It leaves room for the horn of Ư and Ơ, but not for that of Ứ, Ừ, Ớ and the like.
- **Notes that look like pairs** are read as pairs, with no warning. `Last updated 2019` kerns the glyphs `Last` and `updated`, `AV = -80` kerns `AV` and `equal`, and `LT - 60` kerns `LT` and `hyphen`.
- **A pasted feature file's duplicates** go by your choice on Duplicates, which starts as the last, though a font takes the first. "Before you go" doesn't mention conflicts.
- **A typed letter may get a name that your font doesn't use.** The page doesn't know `onehalf`, `mu`, `Zdot` or `Oslashacute`, so a typed ½, µ, Ż or Ǿ is exported as another glyph, with no warning.
- **"Before you go" doesn't cover your classes:** neither waiting letters, nor a name that's exported under another, as `uni0218` may be under `Scommaaccent`. A pasted `uni021A` that the list lacks stays waiting, even with a character set that has Ț.
- **A groups.plist that's cut short** after a group isn't refused, and the groups so far replace all your classes.
- **Clear is disabled once the list is empty,** though your decisions are still kept. For a fresh start, press it before you delete the list.
- **"Couldn't be saved" is said only once.** After you dismiss it, later changes go unsaved with no warning. Verdicts take room too, and about 50,000 can fill the storage.
- **Selecting a long export by hand** copies only about its first 10,000 lines. The Copy and Download buttons give it all.

## The code

- site/src/rules has the rules, with no state or views. In the order that a list goes through them, the main ones are reading, names, duplicates, oversights (with review and renaming), own_classes (with repertoire, pasting and class_file), ladder (with grouping, drafting and places), approval (with tolerance, rounding and kerning) and writing. The lemmas for names and oversights are in its proofs/.
- session.stet keeps the project and its undo (with rules/typing), pipeline.stet and outcome.stet chain the stages, and views/ draws them.

It uses Stet's look, data_table, code_view, zoomable, undo, uploads, icons, tabs, toasts, tooltips, combobox (with its MultiSelect for a class's letters), dialog and shortcuts. Dialogs are only for editing, since Undo takes the place of asking. It leaves out sortable, since a class's letters have no order to drag them into; menus, since the few choices fit in plain fields; panes, since the page scrolls as one sheet; and diff_view, since moved pairs are better sorted by how far they moved than shown as changed lines. The map is drawn by hand, as there's no part for charts. A groups.plist is read by hand, as this copy of Stet has no guide to its XML reader.
