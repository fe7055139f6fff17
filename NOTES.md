# Notes

## Open questions
None.

## Rules that always hold
1. I see every text in its original spelling.
2. A match that depends on ignoring vowel length is never counted as exact.
3. A reprinted passage counts once toward spread: never twice, and never not at all, unless its
   first writer is set aside.
4. A word's neighbors never come from another document.
5. Every occurrence in view is marked on the strip, however far out I zoom.
6. The panel describes what's in view now, and nothing else.
7. No text is left out of the collection without my being told.
8. Adding or removing spaces and tabs at the start or end of a text's lines never changes a count,
   a verdict or a neighbor.
9. A word is never taken for a printing of a word that it doesn't agree with, and no reprint is
   followed from one text into the next.
10. The uses of the writers who aren't set aside add up to "without reprints", exact and loose each
    by itself.
11. Setting a writer aside changes no writer's figures or lines, and bringing everyone back restores
    the whole panel.
12. A line is in its text's original spelling, and always shows its use.
13. A lookup without a star finds only whole words, just as it did before there were stars.
14. Adding a star never loses a match, and never makes an exact one loose.
15. Adding a text after all the others never changes which earlier words count, or who is credited
    with them.
16. With loose matches taken in, a neighbor that's seen at one place never comes before one that's
    seen at two.

## Other rules
- One faulty text stops the load, and every faulty text is named. So is a link in the folder. A text
  with no letters is faulty.
- Texts with the same date go by file name.
- Unsigned texts count as one writer between them, so they can't make one person's word look
  widespread. A text with `writer: unsigned`, in any capitals, is one of them.
- Capitals never tell words apart.
- A doubled vowel or another mark is only a loose match for a macron until the table equates them.
- A plain spelling stays a loose match even if the table lists it, as in `kēkē,keke`, since it may
  be another word.
- The table's rows are joined if they start with the same word. Two words that merely share a
  spelling don't match each other. But rows for a vowel are joined if they share a way of writing it
  long, as `ā,aa` and `ä,aa` do. `ā,a` and `aa,a` aren't.
- Ways of writing one long vowel that are listed together apply in every word, whatever else is
  listed with them. With `ō,oo,wō`, koorero is exact for kōrero, and wō is just a form of the word ō.
  A row of longer runs, such as `aā,aaa`, doesn't apply inside words, but `ā,aa` covers those.
- A hyphen separates words, except at the end of a line, where the halves are one word, whatever
  spaces and tabs are around the line break. That goes for a soft hyphen and for Windows line
  endings too. A blank line parts the halves, even one with spaces on it, and so does a space
  before the hyphen.
- A space is any of Unicode's, such as a no-break space or a form feed. U+2010 and U+2011 are hyphens,
  but dashes aren't. ¬ is one only at a line's end.
- Invisible characters, such as zero-width spaces and direction marks, are ignored in words, names,
  the table and lookups. So is a soft hyphen, except at a line's end.
- The panel and the list of spellings show a broken word whole. Its sentence keeps the hyphen, with
  both halves marked.
- An apostrophe between letters is part of the word, and is listed as ' whether it's written ', ’, ‘
  or ʼ. At a word's edge the first three are quotes, but ʼ is a letter, so ʼae isn't a use of ae.
- A lookup, or a cell of the table, is one word. Only a lookup may end in a star, and in just one.
- With a star, a word is exact if any start of it would be exact as a whole word, and otherwise loose
  if any would be loose. The whole word is the match, and is one use.
- A start never ends inside a long vowel, however that's written, or between a letter and its accent.
  So kāinga and kaainga are both loose for `ka*`, as whakaaro is for `whaka*` and haereere for
  `haere*`. `whakaa*` finds whakaaro exactly, and `pin*` doesn't find piña.
- The table is asked about the word before the star, and no other. With `whenua,wenua`, `whenua*`
  finds wenuatanga, but `when*` and `whenuatanga*` don't.
- `w'*` is refused, as `w'` is. `wʼ*` is a word and a star, and finds w'enua with any apostrophe.
- A line of spellings that's too long drops whole spellings, with … for each kind that lost some. It
  keeps the commonest of each kind, and gives the room that's left to exact ones first. If those two
  don't fit, it's just cut at the screen's edge.
- A label on the strip is where its stretch starts, and adjacent texts of one year are one stretch.
  The stretches with the most columns are labeled first, and the earlier on a tie. A label is left out
  if it would touch one that's there, or run off the screen. So a stretch with room for its label and
  a space always has it.
- Only LF or CR LF ends a line. A digit is part of its word, so kōrero1 isn't a use of kōrero.
- A sentence ends at a blank line, or at . ! or ? before a space, unless a comma, semicolon or colon
  comes between that mark and the space.
- An initial's full stop doesn't end a sentence if only spaces lie between it and the next word, as in
  `H. Kara`. It does if another mark follows the space, as in `H. "Kara"`, since the text can't show
  whether a sentence ends there.
- Line breaks and runs of spaces are shown as one space. The panel and the list of spellings show
  words in lower case, and never merge two spellings.
- A reprint is 10 words in a row, unless `--reprint-words` changes that, so greetings and set
  phrases count each time.
- Words that share a listed spelling don't tell passages apart. With `whai,wai` and `vai,wai`, a
  passage with whai reprints an earlier one with vai.
- A chant may reprint itself, since a passage may overlap its earlier printing. "hei ha" five times
  over has five uses of hei, but six times over has one. If a skip brings the two printings to the
  same place, the reprint is followed no further.
- A word that a slip skips is still a reprint if it agrees when the passage is followed the other
  way, or against another text. So a misprint that's copied along with 10 words in a row counts once.
- A passage that's repeated within one text is a reprint too.
- If a reprint changes a word's vowel lengths, the first printing in view decides whether it counts
  as exact or loose. A text that's all reprinted from within the view isn't among its totals.
- A match, even a loose one, is never a neighbor, whether or not `v` is on.
- Neighbors may come from the next sentence, but not from outside the view. A reprinted match adds
  none, and a word between two matches of one kind counts once.
- The list of writers counts as the panel does, and has a row for each writer with words in view,
  even with no uses. Unsigned texts share one, called "unsigned".
- A rate is uses per million words, to the nearest whole number, with halves going up. If some uses
  round to 0, it's "<1".
- Writers with the most uses come first, then those with the most words, and then whoever's first
  text comes earlier in the collection, in view or not.
- The rate, the order and the lines take in loose uses unless `v` has left them out.
- A writer's lines are the uses that their row counts, in the strip's order. `l` lists those of every
  writer who isn't set aside.
- A use that's wider than its line keeps one line, which shows its start. The uses' column leaves room
  for the longest form in view, so one very long form shortens what every line shows before its use.
- Words that are credited to a writer who's set aside count nowhere below "found", even in another's
  reprint. Their matches add no neighbors, but their words can be neighbors of another's match.
- A writer stays set aside across zooms and lookups. `X` brings everyone back, except while I type a
  word.
- Verdicts go by the writers who are left, so with all but one set aside, it's "only one writer in
  view".
- If a writer's figures would leave under 7 columns for the name, each row takes two lines. The chosen
  writer's name is repeated under the list.
- The lines are always in front of the writers. So `w` closes the lines, `l` replaces one writer's
  lines with everyone's, and Esc from the lines goes to the writers if they were open.
- The chosen writer stays chosen when the order changes. So does the chosen line after `v` or `X`, or
  if it's gone, the next one or else the last. A lookup starts the lines at the top.
