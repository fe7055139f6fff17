# Notes

## Open questions
None.

## Rules that always hold
1. Every text and line is shown in its original spelling, and a line always shows its use.
2. No text is left out of the collection without the user being told.
3. Adding or removing spaces and tabs at the start or end of a text's lines never changes a count,
   a verdict or a neighbor.
4. A match that depends on ignoring vowel length is never counted as exact.
5. A lookup without a star finds only whole words. Adding a star never loses a match, and never makes
   an exact one loose.
6. A reprinted passage counts once toward spread: never twice, and never not at all, unless its
   first writer is set aside.
7. A word is never taken for a printing of a word that it doesn't agree with, and no reprint is
   followed from one text into the next.
8. Adding a text after all the others never changes which earlier words count, or who is credited
   with them.
9. A word's neighbors never come from another document.
10. With loose matches taken in, a neighbor that's seen at one place never comes before one that's
    seen at two.
11. The uses of the writers who aren't set aside add up to "without reprints", exact and loose each
    by itself.
12. Setting a writer aside changes no writer's figures or lines, and bringing everyone back restores
    the whole panel.
13. Every occurrence in view is marked on the strip, at every zoom.
14. The panel describes what's in view now, and nothing else.

## Other rules

### Texts
- One faulty text stops the load, and every faulty text is named. So is a link in the folder. A text
  with no letters is faulty.
- Texts with the same date go by file name.
- Unsigned texts count as one writer, called "unsigned", so they can't make one person's word look
  widespread. `writer: unsigned` may be in any capitals.

### Words
- Capitals never tell words apart. The panel and the line of spellings show words whole and in lower
  case, and never merge two spellings.
- A hyphen separates words, except at a line's end, where the halves are one word, whatever spaces and
  tabs are around the line break. Its sentence keeps the hyphen, with both halves marked. A blank line
  parts the halves, even one with spaces on it, and so does a space before the hyphen. U+2010 and
  U+2011 are hyphens, but dashes aren't. ¬ and the soft hyphen are hyphens only at a line's end.
- A space is any of Unicode's, such as a no-break space or a form feed.
- Invisible characters, such as zero-width spaces, direction marks and soft hyphens in mid-line, are
  ignored in words, names, the table and lookups.
- An apostrophe between letters is part of the word, and is listed as '. At a word's edge, ', ’ and ‘
  are quotes, but ʼ is a letter, so ʼae isn't a use of ae.

### Sentences
- A sentence ends at a blank line, or at . ! or ? before a space, unless a comma, semicolon or colon
  comes between that mark and the space.
- An initial's full stop doesn't end a sentence if only spaces lie between it and the next word, as in
  `H. Kara`. It does if another mark follows the space, as in `H. "Kara"`, since the text can't show
  whether a sentence ends there.
- Line breaks and runs of spaces are shown as one space.

### Vowel lengths and the table
- A doubled vowel or another mark is only a loose match for a macron until the table equates them.
- Two spellings have the same vowel lengths if those agree in order, once short vowels are left out of
  the one that has more vowels. So with `ināianei,nāianei`, each is exact for the other, but with
  `kēke,kekē` or `kēkē,keke`, each is loose.
- The table's rows are joined if they start with the same word. Two words that merely share a
  spelling don't match each other. But rows for a vowel are joined if they share a way of writing it
  long, as `ā,aa` and `ä,aa` do. `ā,a` and `aa,a` aren't.
- Ways of writing one long vowel that are listed together apply in every word, whatever else is
  listed with them. With `ō,oo,wō`, koorero is exact for kōrero, and wō is just a form of the word ō.
  A row of longer runs, such as `aā,aaa`, doesn't apply inside words, but `ā,aa` covers those.

### Lookups and stars
- A lookup, or a cell of the table, is one word. Only a lookup may end in a star, and in just one.
  `w'*` is refused, as `w'` is. `wʼ*` is a word and a star, and finds w'enua with any apostrophe.
- With a star, a word is exact if any start of it would be exact as a whole word, and otherwise loose
  if any would be loose. The whole word is the match, and is one use.
- A start never ends inside a long vowel, however that's written, or between a letter and its accent.
  So kāinga and kaainga are both loose for `ka*`, as haereere is for `haere*`. `whakaa*` finds whakaaro
  exactly, and `pin*` doesn't find piña.
- The table is asked about the word before the star, and no other. With `whenua,wenua`, `whenua*`
  finds wenuatanga, but `when*` and `whenuatanga*` don't.

### Reprints
- Words that share a listed spelling don't tell passages apart. With `whai,wai` and `vai,wai`, a
  passage with whai reprints an earlier one with vai.
- From each unbroken run, a reprint is compared forward and backward with the first printing of those
  words. Where the two stop agreeing, up to two words are skipped in each, if the next three then
  agree. The fewest words in all are skipped, and then the fewest in the later printing. That goes on
  until no skip works, either text ends, or a skip brings both printings to the same place. The words
  that agree are reprinted like any others.
- A word that a slip skips is still a reprint if it agrees when the passage is followed the other
  way, or against another text. So a misprint that's copied along with 10 words in a row counts once.
- A word reprints one earlier word at most. If several would do, an unbroken run beats agreement across
  a slip, and among runs, the one that starts first in the later text wins. Any other tie goes to the
  earliest of the words.
- A passage that's repeated within one text is a reprint too, and may overlap its earlier printing. So
  "hei ha" five times over has five uses of hei, but six times over has one.
- If a reprint changes a word's vowel lengths, the first printing in view decides whether it counts
  as exact or loose. A text that's all reprinted from within the view isn't among its totals.

### Neighbors
- A match, even a loose one, is never a neighbor, whether or not `v` is on.
- Neighbors may come from the next sentence, but not from outside the view. A match that doesn't count
  toward spread adds none.
- A word between two matches of one kind counts once. One that's near both an exact match and a loose
  one is in both counts, but is one place for the order.

### Writers and their lines
- The list of writers counts as the panel does, so a writer can be in view through another's reprint.
  It has a row for each writer with words in view, even with no uses.
- A rate is rounded to the nearest whole number, with halves going up. If some uses round to 0, it's
  "<1".
- Writers with the most uses come first, then those with the most words, and then whoever's first
  text comes earlier in the collection, in view or not.
- A writer stays set aside across zooms and lookups, and `X` works anywhere but in the lookup box.
  Their words can still be neighbors of another's match. Verdicts go by the writers who are left, so
  with all but one set aside, it's "only one writer in view".
- The lines are always in front of the writers. So `w` closes the lines, `l` replaces one writer's
  lines with everyone's, and Esc from the lines goes to the writers if they were open.
- The chosen writer stays chosen when the order changes. So does the chosen line after `v` or `X`, or
  if it's gone, the next one or else the last. A lookup starts the lines at the top.

### Fitting the screen
- The line of spellings has the exact ones and then the loose ones, commonest first. If it's too long,
  it drops whole spellings, with … for each kind that lost some. It keeps the commonest of each kind,
  and gives the room that's left to exact ones first. If those two don't fit, it's just cut at the
  screen's edge.
- The strip's exact and loose lanes are each 1 row tall on a screen of up to 30 rows, 2 on one of up
  to 42, and otherwise 3.
- A label on the strip is where its stretch starts, and adjacent texts of one year are one stretch.
  The stretches with the most columns are labeled first, and the earlier on a tie. A label is left out
  if it would touch one that's there, or run off the screen. So a stretch with room for its label and
  a space always has it.
- If a writer's figures would leave under 7 columns for the name, each row takes two lines. The chosen
  writer's name is repeated under the list.
- The lines' uses start in one column, which leaves room for the longest form in view. So one very
  long form shortens what every line shows before its use. A use that's wider than its line keeps one
  line, which shows its start.
