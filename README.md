# Kerning Pairs into Classes

This is a web page for type designers. A *kerning pair* adjusts the space between two letters, and a font can have thousands. You paste your list of pairs, and the page condenses it into classes of letters that behave alike, with their adjustments and exceptions. It also points out accented letters that were forgotten or adjusted inconsistently. It has no server, so your list stays in your browser.

## Try it

The page is written in Stet, whose pages are experimental, and it has been tried only in Chromium. You need Stet, and Node 22.15 or later. Run this command in the project's folder, and open http://127.0.0.1:8080.

    stet run --watch

The page opens on a made-up example, with a tab for each of its six stages.

1. Press **Paste your own list**, and paste these eight pairs.

   ```
   A V -80
   A W -60
   A T -70
   Á V -80
   Á W -60
   Á T -70
   À V 80
   À T -70
   ```

   The Classes tab now says "5 rules". A and Á share a class, but À is spaced differently and needs rules of its own.

2. This list has nothing to settle under Names or Duplicates, so go to **Oversights**. It has two cards for À on the left. "Typing slip" says that `À V` has lost its minus sign, and "Missing pairs" offers `À W`. Press **Accept 2 likely oversights**.

3. Go to **Classes** to see the result, which is now 3 rules. On a larger list, you can slide the tolerance to trade small differences for fewer rules. Leave it at zero here.

4. Go to **Export**, and press **Download kern.fea**. You get this OpenType feature file.

   ```
   @L_A = [A Aacute Agrave];

   feature kern {
     # Class pairs
     pos @L_A [T] -70;
     pos @L_A [V] -80;
     pos @L_A [W] -60;
   } kern;
   ```

Your work is saved in the browser as you go, and the Undo button takes back a change.

## What is proved, and what is only tested

Stet's prover has checked these promises for every possible input.

- At zero tolerance, with no suggestion accepted, the classes and rules give back every pair exactly. That includes the pairs with no adjustment.
- At any tolerance, no pair moves further than that, unless you accepted a change to that very pair.
- A letter is in at most one class on each side, and grouping never changes a class of your own.
- Unifying the names loses no line, and settling the duplicates loses no pair and makes up no value.
- "Accept the likely ones" never overrides your accepting or rejecting a suggestion.

The sections below give these in full, with the other proved rules, under the word **Proved**. A proof covers one stage, given what the stage before hands it. It isn't proved that the code always finishes, or never panics. Indexes, and ranges such as the tolerance's, are checked at run time wherever the compiler can't prove them.

These jobs are only tested, and the proofs take them on trust.

- **Reading** your list, and reading or refusing pasted classes, is only tested.
- **Names.** Tests check which letter a spelling means, which of its names a letter takes, which names are apart, and which letters your list and character set have. They also check that a click or a verdict does follow its letter to a new name, and which of two equally common duplicates wins.
- **Oversights.** Their proved rules would hold if nothing were ever suggested. So it's only tested which ones are found and which are likely, which letters go unchecked, the suggested values, which spots are tight, and which family a pair is in.
- **Classes.** Tests check that they're sensible, that the rules are few, and that the count over the slider is the number of rules in the result. They also check what each edit of a class does, and which number a renamed class gets.
- **Another font's list.** Tests check what counts as one, what counts as a decision, and that the list is noted at each decision.
- **The exported text.** The proofs stop at the rules and what they expand to. The tests read each format back with a small reader of their own, and no real font compiler has been run on any.
- **The stages together.** Generated lists go from their text to every export, and are compared with a plain model. That the page chains the stages in the same way is tested on examples.
- **Undo.** Random sessions in Chromium test that the button and the keyboard give only a list that you had. Other tests check that either brings back a replaced list with its decisions.
- **The page itself.** Tests check what it shows, counts and saves, and that each button calls the rule that it should. Loading a real font for the previews was only tried by hand.

## The rules and limits

These use a few words in a fixed way.

- *The pairs* are those left once the names are unified and the duplicates settled.
- A *written zero* is a pair that's listed with 0, as opposed to a missing one.
- A *click* is your choice of one value for a pair that has duplicates.
- A *fix* is a suggested change to one pair, and a *verdict* is your accepting or rejecting it.

### The list

Paste or open pairs such as `A V -80`, `ÁV -80`, `Aacute,V,-80`, `KPX A V -80` or `pos A V -80;`. You can also set the units per em, and choose a font file to see the pairs in. Pairs are drawn from left to right.

- A line that can't be read is listed and left out, and never guessed at. That includes fractions, class rules, rules for a single glyph, numbered glyphs such as `\7` and any name that starts with `public.kern`. The page counts them all, and lists the first 50.
- A `#` starts a comment at the start of a word, or straight after the adjustment or its semicolon. In `A # -20` and `B# -30` it's a glyph. A comment or an AFM heading that could also be a pair with a known letter, such as `#4 -20`, is listed as unread.
- Notes that look like pairs are read as pairs, with no warning. `Last updated 2019` kerns the glyphs `Last` and `updated`, `AV = -80` kerns `AV` and `equal`, and `LT - 60` kerns `LT` and `hyphen`.
- **Clear**, "Load the example" and opening a file replace the list without asking. Undo brings it back, until the page is reloaded.

### Names

`Á`, `Aacute` and `uni00C1` become one letter, unless you keep two glyph names apart.

- A letter takes the glyph name that the list uses most, since that's likely the font's, and on a tie the one that comes first. Names that are kept apart don't count, unless it has no other.
- A letter that's only ever typed gets its usual name, or `uniXXXX`, and your font may not use that. The page doesn't know `onehalf`, `mu`, `Zdot` or `Oslashacute`, so a typed ½, µ, Ż or Ǿ is exported as another glyph, with no warning.
- Greek and `afii` names, such as `Alphatonos` and `afii10023`, aren't known, and nor is `AEacute`. They're grouped and exported, but aren't checked for oversights.

**Proved** (`unify`), of the names in your list:

- Every line that was read is kept, in its place and with its value. A spelling gets the same name on every line.
- A glyph name that's kept apart keeps its name, and no other glyph name is merged into it.
- All the other spellings of a letter share one name. It's a glyph name that the list has for that letter, or the standard name if the list has none.
- No line goes to another letter. Its new name means the same letter as its spelling did, or is that letter's standard name.
- The Names stage is given every spelling that's renamed, with the name that's really used.
- No two glyphs get the same label on the page (`Alphabet.label`). Labels can still look alike, as Latin and Cyrillic ones do, and the map cuts long ones short.

### When a letter gets a new name

An edit can change which name a letter takes. Its verdicts, its clicks and its place in a class of yours then follow it, unless either name is kept apart, or is a twin that you haven't joined.

If two glyphs that you placed in classes become one letter, it goes where its present name was placed, or else where you last placed one of them. The place that lost is remembered, and comes back if you separate them. It's forgotten once you place or release that letter, release that class or give its name to another.

**Proved:**

- A verdict or a click never passes to or from a glyph that's kept apart, or between twins that you haven't joined (`verdicts_now` and `clicks_now`). Nor does a click take back such a glyph's click (`Renaming.click`).
- A letter goes where you put it under its present name, or else where you last put it under another (`OwnClasses.places`).

### Twins

`Tcommaaccent` and `uni021A` are *twins*, and so, separately, are `tcommaaccent` and `uni021B`. Fonts disagree about whether they're one glyph or two, so these rules are a guess.

- In a list that has both, they start as two letters, each exported under its own name and compared with T. `Ț`, `U+021A` and the letter's other spellings then go with `uni021A`, and the page calls the other by its name. If you join them, they take the name that's used most.
- A list with only one of the two is unified as usual, and so are alternates such as `uni021A.sc`.
- If the list has only one, either name means that one when you add or paste it into a class, unless you give both. After that, a place doesn't pass from one twin to the other until they're joined.
- A `Ț` that's waiting in a class goes with whichever twin turns up. A pasted `uni021A` that the list lacks stays waiting, even with a character set that has Ț.

**Proved** (`unify`): twins that are both listed and aren't joined each keep their name. No other glyph name is merged into either, except that `uni021A` and `uni021B` may take in their letters' other names.

### Duplicates

Where a pair is listed with different values, the last, the first or the most common one wins, or the one that you click.

- Of values that are equally common, the last wins.
- The choice starts as the last. That goes for a pasted feature file too, though a font would take the first.

**Proved** (`settle` and `conflicts`):

- No pair is lost, and each gets a value that it was listed with.
- A value that you clicked wins, for as long as the pair is listed with it under the same names. A pair with no click gets the last, the first or a most common value, as you chose.
- Every pair whose lines disagree is reported as a conflict, with all of those lines.

### Oversights

Each accented letter is compared with its plain one, unless the plain pair looks like the slip. A *family* is a plain pair and the pairs that differ from it only by accents. Your classes make no difference to what's found.

#### Which letters are checked

- An accented letter is only checked if the list has its plain one, under a name that the page knows. The page doesn't guess, so `Oacute.loclPLK` needs `O.loclPLK`, and `O` won't do. Likewise `uni1F08` is checked beside `uni0391`, but not beside `Alpha`. The stage counts the letters that lack a plain one, and names the first five in the list's order. It also counts the unknown names.
- A letter that the list never mentions is only suggested if you choose a character set.

#### Verdicts

You can accept or reject an oversight whole, or pair by pair.

- A verdict is on an exact change. It lapses if either value changes, or if a pair that was missing is written out as zero.
- An accepted change stays accepted for as long as it's suggested. It isn't reopened when it's no longer among the likely ones, even if that's how it was accepted.

**Proved** (review.stet, `verdicts_now` and `condense`):

- Accepting, rejecting or reopening an oversight does that to each of its fixes, and to no other.
- Clicking one fix accepts it, or rejects it if it was accepted. The oversight's other open fixes are rejected, and nothing else is accepted or taken back.
- The two buttons beside the map decide an oversight's open fixes, and change no verdict that was already given.
- A verdict counts only for the very change that it was given for. So a fix that you accepted while a pair was missing doesn't apply once that pair is a written zero.

#### "Accept the likely ones"

This button leaves some oversights to you. They are room that seems to have been left for an accent, a written zero, a pair that only the accented letter has, and an unkerned letter such as Ľ whose mark sticks out. A missing pair such as `T ä` is "Perhaps deliberate" even if ä has no pairs at all on that side, and the letter's remaining pairs are then "Forgotten".

Room and marks are judged by short lists of letters in suspicion.stet, and not from outlines, so not every accent is protected.

- The lists don't have `T ģ` or `f_f ì`. They leave room for the horn of Ư and Ơ, but not for that of Ứ, Ừ, Ớ and the like.
- The button adds Greek `Τ Ά` at the full value of `Τ Α`, and `Ť ö` at that of `Ť o` if the list has no plain T.
- A pair that you listed can still be tightened, if it looks like a typing slip or a small inconsistency.

**Proved** (`accept_likely` and `find`):

- The button accepts every open fix of a likely oversight, decides nothing else, and changes no verdict that was already given.
- It never changes a plain pair or a written zero, or leaves a pair with no adjustment.
- It never adds a missing pair where the page knows that an accent needs room, such as `T ä` when `T a` is negative. The exception is a pair such as `Ť ä`, once you've listed `T ä`.

#### When the plain pair may be the slip

Which pair has a typing slip is a guess, made by counting a family's listed pairs, the plain one among them. A *rival* is another value that matches the plain pair's except for a minus sign or a zero.

- If a rival has more pairs than the plain value, the family is compared with the rival, so the plain pair gets a suggestion too. Of several rivals, the one with most pairs is taken, and then the one nearest zero.
- If it has just as many, the family is still compared with the plain pair.
- In both cases, each of the family's cards says that the plain pair may be the slip.

**Proved** (`find`): in both cases, "Accept the likely ones" changes nothing in the family, not even a missing pair.

#### Pairs with two accents

Such a pair copies the room that one of its accents seems to have been given, so `Ť ö` is offered the value of `T ö`.

- If `Ť ö` is listed, its card says "Depends on another pair" where it would have been likely, until you decide `T ö`.
- Once you accept a change to `T ö`, `Ť ö` is offered the new value, and keeps its own until you accept that. If you take the change back, the earlier suggestion returns, with any verdict that you gave it.

**Proved** (`find`), given that no plain letter is itself built on another, which is tested:

- Nothing is suggested from a value that you've corrected. Each suggested value is that of another pair in its family, whose own change you haven't accepted.
- "Accept the likely ones" never gives a listed pair a value that's copied from one that you haven't decided. A missing pair can get such a value.

### Classes and the tolerance

The Classes stage shows the result on a map, in a line of proof text and in tables. The search for classes only proposes. A small proved step then expands the proposal, and adds an exception for any pair that would move too far. The rules aren't always the fewest possible.

- The most specific rule wins, as in a UFO. An exception can be for one pair, or for one letter against a class. A letter that's like no other has no class, unless you give it one.
- The tolerance runs from 0 to 40 units. It may give a small adjustment to a pair that had none, and the page says how many.

**Proved** (`condense`), with any rounding and whatever classes you make:

- At zero tolerance, with no fix accepted, expanding the result gives every pair exactly. That includes the pairs with no adjustment, listed or not.
- At any tolerance, each pair ends within it of its own value, unless a fix for that very pair is both suggested and accepted. Such a fix is applied, and its pair ends within the tolerance of the new value.
- The tolerance is kept by adding exceptions, and never by changing a class.
- A letter is in at most one class on each side, and no two classes on a side share a name (`Classes.list`).
- The list of moved pairs has every pair that grouping or rounding moved, with its right values, and no other (`moves`). An accepted fix isn't a move, and its pair is measured from the new value.
- The count of rules over the slider never rises with the tolerance (`climb`).

### Round numbers

**Round to**, beside the slider, is Off, 5 or 10. It takes each adjustment and exception in the result to the nearest multiple. Your list, the oversights and your verdicts stay as they are.

- Choosing 5 or 10 isn't approval to go beyond the tolerance. A pair is measured from its value in your list, or from the fix that you accepted, so grouping and rounding share the one tolerance.
- If the nearest multiple would take a pair too far, the rule takes the one on its other side. If that would too, the rule stays as it is, and the page says how many did. So at ±0 nothing is rounded. At ±10, the example that the page opens on has 2 such rules with 5, and 9 with 10.
- A multiple that doesn't fit in a font's 16 bits isn't used.
- **Clear** and "Load the example" put the choice back to Off.

**Proved** (`round` and `condense`):

- Each rule gets the nearest multiple that keeps all its pairs within the tolerance. Of two that are equally near, it gets the one further from zero. If there's no such multiple, it stays as it was.
- Rounding changes no class, and adds or removes no rule, so it never adds exceptions to make a class round. With Off it changes no value.

### Classes of your own

A class of yours has a side, a name and at least one letter. Under the map, press **New class**, or press any class's name to keep it as yours, add letters, take one out, rename it or release it. Editing a found class first makes it yours.

- Adding a letter takes it from any other class on that side, and a class that loses its last letter goes. A letter that you take out is *left out*: it has no class on that side until you add it to one or release it. The page groups the other letters, and never adds one to a class of yours.
- Yours are in the map, the tables and the exports at every tolerance, even with one letter or no rule. Each says how many exceptions name one of its letters on that side.
- A name is ASCII letters, digits, `_`, `.` or `-`, and is case-sensitive. No two of yours on a side share one. A found class whose name you've taken gets `_2`, or the next free number.
- Letters are typed with spaces between. **Done** also takes a name or letters that you typed and didn't enter.
- A letter that neither your list nor your character set has is *waiting*. It isn't exported until it turns up. Nor is a class whose letters are all waiting, though it still holds its name. Any word that could be a glyph's name is taken as one, so `DOQ` is a waiting glyph.
- A character set has just its accented letters, and has them even where the list lacks the plain one. So with Western European `é` is never waiting, and `e` is until it's listed.

**Paste classes** takes another weight's classes. It reads the `@L_` and `@R_` classes of a feature file, or the `public.kern1.` and `public.kern2.` groups of a groups.plist. They replace all your classes and left-out letters. Empty ones are skipped, and all else is ignored.

- The whole text is refused if it has no such class, one can't be read, a name comes twice on a side, or a letter is in two classes on a side. So a kerning.plist is refused, as it has no classes' letters.
- A class can't be read if it has a range such as `a-z`, another class or a numbered glyph in it, has a bad name, or lacks its `;`.
- A groups.plist that's cut short after a group isn't refused, and the groups so far replace all your classes.

**Proved** (`Step.draft`, `Places.over`, `OwnClasses.places` and project.stet):

- At every tolerance, each class of yours is in the result under your name, with exactly your letters apart from waiting ones. A left-out letter is in no class. That holds even while the page is regrouping.
- When a found class is renamed because you've taken its name, it's neither merged with another nor split.
- A letter is waiting just when neither your list nor your character set has it.
- A refused edit or paste changes nothing.

### Export

You can take an OpenType feature file, a UFO's `groups.plist` and `kerning.plist`, or the flat pairs in `pairs.txt`.

- `pairs.txt` has a line for a written zero that ends at zero, so that pasting it back doesn't make that a missing pair. Any other pair that ends at zero is left out.
- "Before you go" warns of glyph names that are exported under another, since such a glyph gets no kerning in your font. It counts them, joined twins among them, and names the first five in the list's order. A name counts once, with or without its slash. Typed letters and `U+` codes don't count.
- It doesn't mention conflicts between duplicates, and it doesn't cover your classes. So it says nothing of waiting letters, or of a name that's only in a class and is exported under another, as `uni0218` may be under `Scommaaccent`.
- Selecting a long export by hand copies only about its first 10,000 lines. The Copy and Download buttons give it all.

**Proved:**

- `pairs.txt` is written from the pairs that end with an adjustment, and the written zeros (`flat_pairs`). So at zero tolerance, with no fix accepted, that's all the pairs and no other.
- The stage is given every glyph name in your list that's exported under another, with that name, and no other (`merged_names`).

### Another font's list

What you decide for one font mustn't count for another. A *decision* is a verdict, a click, a name kept apart or joined, a character set, or an edit or paste of classes. Taking one back isn't a decision, and nor is a release or a setting such as **Round to**.

A list that keeps under half of the old pairs with their values, and is at least half new, counts as another font's. Layout, comments and unread lines don't count. Such a list starts with none of your decisions, left-out letters among them, and the page says so. Undo brings them back. Each edit is compared with two lists, and either can show that it's another font's.

- One is the list before the edit. If most of that had been cut away, it's taken as it was before the cut.
- The other is the list at your latest decision, however many edits or reloads ago. A list that had no pairs then is taken as it was before it was emptied. A project that was saved without that list goes by the one that it has.

So emptying the list, or cutting down the one that you decided on, and pasting it back loses nothing. But this is a guess, and it can go wrong either way.

- If you decide anything while two fonts' pairs are both in the list, deleting one font's is only a cut, and every decision stays. They also stay for a font that has half of your pairs with the same values, or that has nothing but such pairs.
- Your own list counts as another font's once you've changed or respelled over half of its pairs with no decision between. So does one that you've cut down to a few lines, of which at least half are newer than your latest decision. A line that's cut off within its number is a new one.
- To be sure of a fresh start, press **Clear** before you delete the list. It's disabled once the list is empty, though your decisions are still kept.

**Proved** (`Project.set_list`):

- An edit drops all your decisions if the new list counts as another font's beside the list at your latest decision. It also may if it does so beside the list before the edit. No other edit drops them.
- Editing the list never changes **Round to** or the tolerance.

### Undo

- The Undo button takes back the last hundred changes, until the page is reloaded. Choosing a rounding is one change, and so is each edit or paste of classes, apart from a paste that changes nothing.
- What you type without leaving the list is one change, but replacing or deleting the whole list starts another.
- In the list, Ctrl+Z and Ctrl+Shift+Z go by a paste, a typed line or a slip at a time, with the decisions that the list then had. They go back up to a hundred of those. They stop at any other change, such as a verdict, a file, **Clear** or the Undo button.

### Saving and speed

- Your list, decisions and settings are saved in the browser, which keeps about 5 MB. A list that's been edited since the latest decision takes up twice the room, as both versions are kept. Verdicts take room too, and about 50,000 can fill the storage.
- The page says so if it can't save, but only once. After you dismiss that, later changes go unsaved with no warning.
- A list of 2,700 pairs is condensed in about a tenth of a second. With 48,000, an edit takes about a second, and undoing one takes two or three.

## The code

    stet test       # needs Chromium too
    stet prove
    stet release    # writes the site to site/dist

All of it is in site/src.

- **rules/** has the rules, with no state or views. In the order that a list goes through them, the main ones are reading, names, duplicates, oversights (with suspicion and review), own_classes (with repertoire, pasting and class_file), ladder (with grouping, drafting and places), approval (with tolerance, rounding and kerning) and writing. The lemmas for names and oversights are in its proofs/.
- Four more rules files cut across the stages. project has what's saved, and says what a decision is. renaming follows a letter to a new name, and apart has the three rules for when twins are two glyphs. undoing explains steps, gestures and bursts, and keeps their histories.
- **session.stet** keeps the project, **pipeline.stet** and **outcome.stet** chain the stages, and **views/** draws them.
- A file's tests are beside it, and each of the two helpers.tests has what those near it share. undo.tests tries undoing on the page, and app.tests has the example above. rules/round_trip.tests follows generated lists through every stage. It checks them with model.tests and compiler.tests, which are kept separate from the code on purpose.

It uses Stet's look, data_table, code_view, zoomable, undo, uploads, icons, tabs, toasts, tooltips, combobox (with its MultiSelect for a class's letters), dialog and shortcuts. Dialogs are only for editing, since Undo takes the place of asking. It leaves out sortable, since a class's letters have no order to drag them into; menus, since the few choices fit in plain fields; panes, since the page scrolls as one sheet; and diff_view, since moved pairs are better sorted by how far they moved than shown as changed lines. The map is drawn by hand, as there's no part for charts. A groups.plist is read by hand, as this copy of Stet has no guide to its XML reader.
