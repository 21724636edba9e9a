# Reviews

## 2027-01-09, at 36de3e8

I read the code and drove the built page in Chromium, with readers of my own for the four exports. Below, `|` separates a list's lines, and the tolerance is 0 unless it's given.

**Tried, with nothing wrong:**

- Four real fonts' pairs, 822 to 10,665 of them, at ±0 to ±40, with Off, 5 and 10, and with pasted classes. The exports agreed, no pair went beyond the tolerance, and the slider's count was the number of rules.
- 450 random steps over every stage, with Undo and Redo after each change, and some reloads.
- Two tabs, a phone's width, the ends of the 16-bit range, odd text, the page's own exports pasted back, and class files that were doubled or cut short.
- 128,000 pairs. No step took over 6 seconds, and the page said so when it could no longer save.

No font compiler read the exports, as there was none here.

### Bugs, worst first

**1. Ctrl+Z in the list can add an old list to the present one, and the old values are then exported.**

- Input: paste `A V -80 | T o -70 | L T -60`. In the field, press Ctrl+A and Backspace. With **Open a file**, open `A V -60 | T o -40 | L T -30`. Click in the field, and press Ctrl+Z.
- Right answer: the list is one that she had before, or stays as it is. Undo takes back a change, and she never had the two lists together.
- What it did: the field has the file's three lines and then the three deleted ones. The last duplicate wins, so pairs.txt has −80, −70 and −60, and none of the file's values. There's no notice, and nothing under "Before you go". The Undo button takes it back, if she sees it.
- Deleting the example in that way adds its 2,294 lines to her file. Pasting over the whole list, pressing the Undo button, and then Ctrl+Z in the field, gives the list twice.

**2. After a paste over the whole list, the Undo button also takes away the lines that were typed before it.**

- Input: paste `A V -80 | A T -50 | Aacute T -50`, and accept the likely oversight. On List, type the lines `L T -60` and `L V -70`. Without leaving the field, press Ctrl+A and paste `B X -5`, as happens when Ctrl+V is pressed for Ctrl+C. Press the Undo button.
- Right answer: the five lines and the verdict. The page has just said "The Undo button brings them back, with the old list."
- What it did: it gave the verdict and the first three lines, with no sign that two are missing. Redo gives `B X -5`, so neither button reaches the typed lines, however many there were. Ctrl+Z in place of the button gives the five lines, but not the verdict.

**3. A click on one glyph's duplicates decides another glyph's value, though the two are kept apart.**

- Input: paste `uni021A A -60 | uni021A A -80 | uni021A o -50 | Tcommaaccent A -60 | Tcommaaccent A -90`. The two names start apart. On Duplicates, click −60 for `Tcommaaccent A`. pairs.txt has `uni021A A -80`. Now delete the two `Tcommaaccent` lines.
- Right answer: `uni021A A -80`. She clicked nothing for that glyph, so the last value wins. README.md has a click follow a letter that's given another name, but here a different glyph was deleted. Verdicts don't pass in this way.
- What it did: it exported `uni021A A -60`, with no notice.
- It's the same with **Keep apart**. In `Scedilla V -10 | Scedilla V -20 | Scedilla T -30 | uni015E V -10 | uni015E V -40`, keep `uni015E` apart, click its −10 and delete its lines. `Scedilla V` goes from −20 to −10.

### For the owner to decide

I saw each of these. They may be deliberate, and most are named in README.md, but each could hurt a user.

1. **Should "Accept the likely ones" tighten a listed pair that has room for its accent?** With `V i -20 | V iacute -20 | V idieresis 20`, it takes +20 for a typing slip, and exports `V idieresis -20`. It also turns `T adieresis -10` into −100 where `T a` and `T aacute` have that.
2. **Should more spots count as tight?** It adds `T gcommaaccent -80`, though ģ has its mark on top, and `f_f igrave -20`, though it leaves `f igrave` to her. It adds Greek `Τ Ά` at the full value of `Τ Α`, and `Ť ö` at that of `Ť o` if the list has no plain T.
3. **Should Ctrl+Z in the list be the page's Undo?** After another font's list has dropped her decisions, it brings back her list without her verdicts and classes, and a reload then loses them for good. After **Clear**, which puts the cursor in the field, it does nothing.
4. **Should Clear work on an emptied list?** README.md says to press it for a fresh start, but it's disabled once she has deleted the text, while her decisions are still kept. Another weight that shares half of the pairs then gets the old approvals, with no notice.
5. **Should "Before you go" cover the names in her classes?** With Western and Central European chosen, a pasted `uni0218` that the list lacks is exported as `Scommaaccent`, which her font may not have. A pasted `Lcedilla` is merged into a listed `Lcommaaccent`. Neither is mentioned, and nor are waiting letters. A pasted `uni021A` is left waiting, though that character set has Ț.
6. **Should it mention typed letters that get a made-up name?** In a list that has `onehalf`, `mu`, `Zdot` and `Oslashacute`, the typed `½`, `µ`, `Ż` and `Ǿ` are exported as four more glyphs: `uni00BD`, `uni00B5`, `Zdotaccent` and `uni01FE`. README.md names only Greek, `afii` and `AEacute` as unknown.
7. **Should it mention conflicts?** In a feature file the first rule for a pair wins. But `pos A W -30; | pos A W -10;` is exported as −10, which changes the font, and only the Duplicates stage shows that.
8. **Should a groups.plist that's cut short be refused?** If it ends after a group, the groups so far replace all her classes, and the page says only how many it read.
9. **Should a note be read as a pair?** `Last updated 2019`, with no `#`, is exported as a pair of the glyphs `Last` and `updated`. It only adds to the count of unknown names.
10. **Should choosing 5 or 10 count as approval to go beyond the tolerance?** The ticket asks for the nearest multiple, and SPEC.md for the tolerance. The page keeps the tolerance and says so, so at ±0, where the slider starts, nothing is rounded.
