# Reviews

The bugs below have been mended, and the owner has answered the questions. README.md says what holds today.

## 2027-01-09, at 36de3e8

I read the code and drove the built page in Chromium, with readers of my own for the four exports. Below, `|` separates a list's lines, and the tolerance is 0 unless it's given.

**Tried, with nothing wrong:**

- Four real fonts' pairs, 822 to 10,665 of them, at ±0 to ±40, with Off, 5 and 10, and with pasted classes. The exports agreed, no pair went beyond the tolerance, and the slider's count was the number of rules.
- 450 random steps over every stage, with Undo and Redo after each change, and some reloads.
- Two tabs, a phone's width, the ends of the 16-bit range, odd text, the page's own exports pasted back, and class files that were doubled or cut short.
- 128,000 pairs. No step took over 6 seconds, and the page said so when it could no longer save.

No font compiler read the exports, as there was none here.

### Bugs, worst first

**1. Ctrl+Z in the list can add an old list to the present one, and the old values are then exported.**

- Input: paste `A V -80 | T o -70 | L T -60`. In the field, press Ctrl+A and Backspace. With **Open a file**, open `A V -60 | T o -40 | L T -30`. Click in the field, and press Ctrl+Z.
- Right answer: the list is one that she had before, or stays as it is. Undo takes back a change, and she never had the two lists together.
- What it did: the field has the file's three lines and then the three deleted ones. The last duplicate wins, so pairs.txt has −80, −70 and −60, and none of the file's values. There's no notice, and nothing under "Before you go". The Undo button takes it back, if she sees it.
- Deleting the example in that way adds its 2,294 lines to her file. Pasting over the whole list, pressing the Undo button, and then Ctrl+Z in the field, gives the list twice.

**2. After a paste over the whole list, the Undo button also takes away the lines that were typed before it.**

- Input: paste `A V -80 | A T -50 | Aacute T -50`, and accept the likely oversight. On List, type the lines `L T -60` and `L V -70`. Without leaving the field, press Ctrl+A and paste `B X -5`, as happens when Ctrl+V is pressed for Ctrl+C. Press the Undo button.
- Right answer: the five lines and the verdict. The page has just said "The Undo button brings them back, with the old list."
- What it did: it gave the verdict and the first three lines, with no sign that two are missing. Redo gives `B X -5`, so neither button reaches the typed lines, however many there were. Ctrl+Z in place of the button gives the five lines, but not the verdict.

**3. A click on one glyph's duplicates decides another glyph's value, though the two are kept apart.**

- Input: paste `uni021A A -60 | uni021A A -80 | uni021A o -50 | Tcommaaccent A -60 | Tcommaaccent A -90`. The two names start apart. On Duplicates, click −60 for `Tcommaaccent A`. pairs.txt has `uni021A A -80`. Now delete the two `Tcommaaccent` lines.
- Right answer: `uni021A A -80`. She clicked nothing for that glyph, so the last value wins. README.md has a click follow a letter that's given another name, but here a different glyph was deleted. Verdicts don't pass in this way.
- What it did: it exported `uni021A A -60`, with no notice.
- It's the same with **Keep apart**. In `Scedilla V -10 | Scedilla V -20 | Scedilla T -30 | uni015E V -10 | uni015E V -40`, keep `uni015E` apart, click its −10 and delete its lines. `Scedilla V` goes from −20 to −10.

### For the owner to decide

I saw each of these. They may be deliberate, and most are named in README.md, but each could hurt a user.

1. **Should "Accept the likely ones" tighten a listed pair that has room for its accent?** With `V i -20 | V iacute -20 | V idieresis 20`, it takes +20 for a typing slip, and exports `V idieresis -20`. It also turns `T adieresis -10` into −100 where `T a` and `T aacute` have that.
2. **Should more spots count as tight?** It adds `T gcommaaccent -80`, though ģ has its mark on top, and `f_f igrave -20`, though it leaves `f igrave` to her. It adds Greek `Τ Ά` at the full value of `Τ Α`, and `Ť ö` at that of `Ť o` if the list has no plain T.
3. **Should Ctrl+Z in the list be the page's Undo?** After another font's list has dropped her decisions, it brings back her list without her verdicts and classes, and a reload then loses them for good. After **Clear**, which puts the cursor in the field, it does nothing.
4. **Should Clear work on an emptied list?** README.md says to press it for a fresh start, but it's disabled once she has deleted the text, while her decisions are still kept. Another weight that shares half of the pairs then gets the old approvals, with no notice.
5. **Should "Before you go" cover the names in her classes?** With Western and Central European chosen, a pasted `uni0218` that the list lacks is exported as `Scommaaccent`, which her font may not have. A pasted `Lcedilla` is merged into a listed `Lcommaaccent`. Neither is mentioned, and nor are waiting letters. A pasted `uni021A` is left waiting, though that character set has Ț.
6. **Should it mention typed letters that get a made-up name?** In a list that has `onehalf`, `mu`, `Zdot` and `Oslashacute`, the typed `½`, `µ`, `Ż` and `Ǿ` are exported as four more glyphs: `uni00BD`, `uni00B5`, `Zdotaccent` and `uni01FE`. README.md names only Greek, `afii` and `AEacute` as unknown.
7. **Should it mention conflicts?** In a feature file the first rule for a pair wins. But `pos A W -30; | pos A W -10;` is exported as −10, which changes the font, and only the Duplicates stage shows that.
8. **Should a groups.plist that's cut short be refused?** If it ends after a group, the groups so far replace all her classes, and the page says only how many it read.
9. **Should a note be read as a pair?** `Last updated 2019`, with no `#`, is exported as a pair of the glyphs `Last` and `updated`. It only adds to the count of unknown names.
10. **Should choosing 5 or 10 count as approval to go beyond the tolerance?** The ticket asks for the nearest multiple, and SPEC.md for the tolerance. The page keeps the tolerance and says so, so at ±0, where the slider starts, nothing is rounded.

## 2027-01-09, second review, at 69d087b

The code is the same as above, so I looked where that review didn't, again with the built page in Chromium. Its bugs and questions still stand, and aren't repeated.

**Tried, with nothing wrong:**

- The Copy button against the download, for all four exports of 50,944 pairs. Typing quickly into that list lost no keystroke, though each took about half a second.
- Lists that hardly condense: 58,564 pairs with noise in every value, and 30,000 scattered over 3,000 glyphs. No step took over 10 seconds.
- In the list: a dead key, dragging lines, typed brackets and quotes, odd spaces, and glyphs named `__proto__` and `constructor`. Files in UTF-16 and Latin-1, with old Mac line ends, and one that was changed and opened again.
- The class editor by keyboard, pointing at the zoomed map, searching the tables, and loading a real font for the previews.
- A reload straight after a keystroke, Back after another tab's change, a browser that refuses to save, and a project written by hand in the first version's format.

### Bugs, worst first

**1. Accepting two oversights can copy one's mistake to another pair, and export it with nothing left to review.**

- Input: paste `A T -80 | Á T 75 | A Ť -80 | Á Ť -85`. Only `Á T` is far out. On Oversights, accept both cards.
- Right answer: `Á Ť` is −80, like the other three, or it's still offered for review. She has said that +75 is wrong, and the card's reason for changing `Á Ť` is that Ť differs from T.
- What it did: pairs.txt has `Aacute T -80` and `Aacute Tcaron 75`. A pair that was 5 units out is now 155 out, and the page says "none to review". The tile does show −85 → +75, but a card with more than four fixes hides the rest until she asks.
- "Accept the likely ones" alone also exports `Aacute Tcaron 75`, while the `Á T` that it copied is still undecided.
- **It happens on the example.** Accept all 20 oversights. `T o`, `T ö` and `Ť o` are −93, but `Ť ö`, which the page added, is −48. Open that pairs.txt as the list, and the page calls four of its own Ť pairs "Inconsistent". DejaVu Serif's pairs give 24 such pairs of Ţ and Ț, and DejaVu Sans's give 30.

**2. Some accented letters are neither checked nor counted as unchecked, and the page says that nothing looks wrong.**

- Input: paste `O V -40 | Oacute V -40 | Oacute.loclPLK V 40`, and go to Oversights. The last is the Polish form of Ó, with its minus sign lost. A font has no `O.loclPLK`.
- Right answer: an oversight for that pair, or a note that one name wasn't checked. README.md says that each accented letter is compared with its plain one, and that "The stage says how many names weren't checked."
- What it did: it said "Nothing looks forgotten or inconsistent", with no note.
- It's the same for `Aacute V -80 | Agrave V -80 | Adieresis V 80`, where the list has no plain A.
- With `Alpha V -80 | uni1F08 V 80 | uni1F09 V -80`, it says that 1 name wasn't checked, though none of the three Greek ones was. README.md says that Greek letters' `uniXXXX` names are checked.

### For the owner to decide

1. **Should Vietnamese Ứ and Ớ get the room that Ư and Ơ get?** They have the same horn. With `U A -40 | Ư A -10 | Ứ A -10 | Ừ A -10`, "Accept the likely ones" leaves Ư to her as "Perhaps deliberate", but tightens Ứ and Ừ to −40. It also adds a missing `Ứ A` at U's full value, while warning that Ư "may collide".
2. **Should the page keep saying that it can't save?** Verdicts take room too, which README.md doesn't mention. A list of 58,564 pairs is saved in 0.6 MB, but no longer fits once 50,585 likely fixes are accepted. The page says so once. After **Dismiss**, I made a class and got no warning, and a reload lost both it and the verdicts.
3. **Should a long export say to use Copy or Download?** Selecting its text by hand and pressing Ctrl+C gives only about the first 10,000 lines, and then a line such as `[… +19788]`. The two buttons give it all.
4. **Should `AV = -80` be refused?** It's exported as a pair of the glyphs `AV` and `equal`, and `LT - 60` as `LT hyphen 60`. Neither is listed as unread, or mentioned under "Before you go". This is a likelier form of question 9 above.
