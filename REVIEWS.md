# Reviews

## 2027-01-08, at cca8131
I ran the built program in a terminal, and found two bugs. I tried stars against tables and doubled
vowels, anthologies and abridgments, odd tables and names, files that are cut short, linked or oddly
encoded, and 8,000 random keys and resizes on odd texts. Nothing panicked. Ten million words with a
table of 48,000 rows loaded in 5 seconds, and three starred lookups took under half a second each.

### Bug 1: a later anthology takes a writer's own use away, and credits it to another writer
**Input.** There's no table. Look up kōrero, and press `w`.
- Hēmi, 1860: "Ka tu te kaumatua ki runga i te marae ki te kōrero."
- Mere, 1870: "He pai tenei kōrero. I haere mai nga tangata katoa o te motu ki Waitangi."
- Hone, 1880: "He kōrero pai tau, he kōrero roa taku, a he kōrero poto ta ratou."
- Ana, 1900, prints Hēmi's sentence and then Mere's second: "Ka tu te kaumatua ki runga i te marae
  ki te kōrero. I haere mai nga tangata katoa o te motu ki Waitangi."

**The right answer** is 5 without reprints, by 3 of 3 writers, and "widespread", as the program says
when Ana's text is left out. Mere's "He pai tenei kōrero." is printed only once, and she shares no
passage with Hēmi. So it isn't a reprint by README.md's rule, and has to count for her.

**The program** gives 4 without reprints, by 2 of 3 writers, and "too few uses to judge". Mere has no
use and no line. Her sentence says "↺ Has words first printed in 1860 · Hēmi". With the 1870s in
view, `w` lists Hēmi, with 1 word and her use.

An abridgment does the same. If Hēmi's one text is his sentence, "Kahore ahau i rongo." and then
Mere's two, adding Ana's text leaves him 1 use where he has 2.

This resembles the known "tino tino" fault, which is still there. But that was put off as a rare
fault of doubled words. Here no word is doubled, and a use passes from one writer to another.

### Bug 2: a listed spelling is loose if it drops a short vowel before a long one
**Input.** The table is `ināianei,nāianei`, the text is "ināianei nāianei", and the lookup is ināianei.

**The right answer** is 2 exact. The table equates them, and each has the same long ā and no other
long vowel. README.md says that a loose match is one that's "found only by ignoring vowel length",
and no vowel's length differs here.

**The program** shows "exact: ināianei 1   loose: nāianei 1", so nāianei is left out of the exact
figures. `kuīni,kwīni` goes the same way, with a star or without. Yet with `inanahi,nanahi`, which
drops the same i, both are exact.

### For the owner to decide
These follow the written rules, but could mislead an editor. I saw each of them.
1. **Should a star count a reprint's respelled or misread form again?** Hēmi has "I korero nga
   rangatira katoa o te motu mo te whenuatanga o taua wahi i tera tau." Four others reprint it, with
   wenuatanga, whenua-tanga, whenuatauga and whenuatauqa. With `whenua,wenua`, `whenua*` is 5 without
   reprints, by 5 writers, and "widespread", all from one sentence. A slip's own words count for the
   later writer, and a star now gathers them.
2. **Should the table apply to longer forms when reprints are found?** With `whenua,wenua`, "Ka tu te
   kaumatua mo te wenuatanga o taua wahi ki te kōrero." and the same with whenuatanga have no unbroken
   run, so kōrero counts twice. Yet `whenua*` calls both forms exact. `whenuatanga*` doesn't find
   wenuatanga at all.
3. **Should a row be able to add a mark of length?** `ō,õ` is accepted, and so is a row with o and an
   overline (U+0305), which looks like a macron. But kōrero then finds neither kõrero nor ko̅rero, even
   loosely, and nothing says so. README.md says that a vowel's row applies in every word. Only
   NOTES.md lists the five marks that work.
4. **Should an ending that repeats the last vowel be loose?** This is NOTES.md's open question. It
   goes beyond whakaaro: haereere is loose for `haere*`, though the ticket lets the ending be anything.
5. **Should a text that's dated by its year alone be taken for the original?** A reprint dated 1863
   takes the passage from its original of 1863-05-12, whose writer is then not listed.
6. **Which names are one writer?** "H. Kara" and "H Kara" are two, as are "Te Rangi-kāheke" and
   "Te Rangi kāheke". "Moore" and "More" are one, and the list shows only the first name.
7. **Should the load warn of these?** "...he reta.txt" is passed over as hidden, and "b.text" for its
   ending. If two texts are pasted into one file, the second header is read as words, and its text
   counts for the first writer and date.
8. **Should one long form take every line's context?** For `taumata*`, with the 85-letter place name in
   view, no line shows anything before its use at 80 columns.
9. **May the line of spellings cut a figure?** If the commonest two just fail to fit, a count of 125
   shows as "12…" or "1…". I saw it at 54 and 53 columns. At 80 it would need far longer words.
