# Reviews

Nothing below is still open. Bugs 1 to 4 are fixed, and so is question 10. The owner keeps the rest as
built, and README.md gives the limits that could mislead an editor.

## 2027-01-08, at cca8131
I ran the built program in a terminal, and found two bugs. I tried stars against tables and doubled
vowels, anthologies and abridgments, odd tables and names, files that are cut short, linked or oddly
encoded, and 8,000 random keys and resizes on odd texts. Nothing panicked. Ten million words with a
table of 48,000 rows loaded in 5 seconds, and three starred lookups took under half a second each.

### Bug 1: a later anthology takes a writer's own use away, and credits it to another writer
**Input.** There's no table. Look up kōrero, and press `w`.
- Hēmi, 1860: "Ka tu te kaumatua ki runga i te marae ki te kōrero."
- Mere, 1870: "He pai tenei kōrero. I haere mai nga tangata katoa o te motu ki Waitangi."
- Hone, 1880: "He kōrero pai tau, he kōrero roa taku, a he kōrero poto ta ratou."
- Ana, 1900, prints Hēmi's sentence and then Mere's second: "Ka tu te kaumatua ki runga i te marae
  ki te kōrero. I haere mai nga tangata katoa o te motu ki Waitangi."

**The right answer** is 5 without reprints, by 3 of 3 writers, and "widespread", as the program says
when Ana's text is left out. Mere's "He pai tenei kōrero." is printed only once, and she shares no
passage with Hēmi. So it isn't a reprint by README.md's rule, and has to count for her.

**The program** gives 4 without reprints, by 2 of 3 writers, and "too few uses to judge". Mere has no
use and no line. Her sentence says "↺ Has words first printed in 1860 · Hēmi". With the 1870s in
view, `w` lists Hēmi, with 1 word and her use.

An abridgment does the same. If Hēmi's one text is his sentence, "Kahore ahau i rongo." and then
Mere's two, adding Ana's text leaves him 1 use where he has 2.

This resembles the known "tino tino" fault, which is still there. But that was put off as a rare
fault of doubled words. Here no word is doubled, and a use passes from one writer to another.

### Bug 2: a listed spelling is loose if it drops a short vowel before a long one
**Input.** The table is `ināianei,nāianei`, the text is "ināianei nāianei", and the lookup is ināianei.

**The right answer** is 2 exact. The table equates them, and each has the same long ā and no other
long vowel. README.md says that a loose match is one that's "found only by ignoring vowel length",
and no vowel's length differs here.

**The program** shows "exact: ināianei 1   loose: nāianei 1", so nāianei is left out of the exact
figures. `kuīni,kwīni` goes the same way, with a star or without. Yet with `inanahi,nanahi`, which
drops the same i, both are exact.

### For the owner to decide
These follow the written rules, but could mislead an editor. I saw each of them.
1. **Should a star count a reprint's respelled or misread form again?** Hēmi has "I korero nga
   rangatira katoa o te motu mo te whenuatanga o taua wahi i tera tau." Four others reprint it, with
   wenuatanga, whenua-tanga, whenuatauga and whenuatauqa. With `whenua,wenua`, `whenua*` is 5 without
   reprints, by 5 writers, and "widespread", all from one sentence. A slip's own words count for the
   later writer, and a star now gathers them.
2. **Should the table apply to longer forms when reprints are found?** With `whenua,wenua`, "Ka tu te
   kaumatua mo te wenuatanga o taua wahi ki te kōrero." and the same with whenuatanga have no unbroken
   run, so kōrero counts twice. Yet `whenua*` calls both forms exact. `whenuatanga*` doesn't find
   wenuatanga at all.
3. **Should a row be able to add a mark of length?** `ō,õ` is accepted, and so is a row with o and an
   overline (U+0305), which looks like a macron. But kōrero then finds neither kõrero nor ko̅rero, even
   loosely, and nothing says so. README.md says that a vowel's row applies in every word. Only
   NOTES.md lists the five marks that work.
4. **Should an ending that repeats the last vowel be loose?** This is NOTES.md's open question. It
   goes beyond whakaaro: haereere is loose for `haere*`, though the ticket lets the ending be anything.
5. **Should a text that's dated by its year alone be taken for the original?** A reprint dated 1863
   takes the passage from its original of 1863-05-12, whose writer is then not listed.
6. **Which names are one writer?** "H. Kara" and "H Kara" are two, as are "Te Rangi-kāheke" and
   "Te Rangi kāheke". "Moore" and "More" are one, and the list shows only the first name.
7. **Should the load warn of these?** "...he reta.txt" is passed over as hidden, and "b.text" for its
   ending. If two texts are pasted into one file, the second header is read as words, and its text
   counts for the first writer and date.
8. **Should one long form take every line's context?** For `taumata*`, with the 85-letter place name in
   view, no line shows anything before its use at 80 columns.
9. **May the line of spellings cut a figure?** If the commonest two just fail to fit, a count of 125
   shows as "12…" or "1…". I saw it at 54 and 53 columns. At 80 it would need far longer words.

## 2027-01-08, a second review, at a387277
I ran the built program in a terminal, looking where the first review didn't, and found three small
bugs. The numbers go on from that review's, whose two bugs are still open.

I tried the neighbors' order, sentence ends, the strip's labels, `--reprint-words` from 1 to its
largest, very short texts, headers, and what scans and PDFs do to words. These gave no trouble: control
and invisible characters in wrapped sentences, six-figure counts at 80 columns, pastes, other kinds of
terminal or none, file names that aren't UTF-8, a folder that holds its own copy or is deleted while
in use, 100,000 texts by 20,000 writers (6 seconds), 40,000 notices on one template, and a table of
52,000 rows that share spellings. Nothing panicked.

### Bug 3: a neighbor that's seen just once can come first
**Input.** There's no table. Look up kōrero in "Kōrero, ara, korero. Ka mutu i konei. Kōrero pai.
Kōrero pai. Ka mutu i konei, ka pai."

**The right answer** has ara below pai. Ara is in the collection only once, pai is beside the word
twice, and README.md says that neighbors "seen just once come last".

**The program** lists ara first of all, with 1 exact and 1 loose, above mutu, ka and pai. With a
macron on the second korero, ara comes after those three, as it should. It happens to a word that
stands near both an exact match and a loose one, and only five neighbors fit at 80 by 24.

### Bug 4: a stop that's followed by a comma ends the sentence, even after an initial
**Input.** "Na H. T., o Waikato, tenei kōrero. He huka, &c., nga kai." Zoom in to the text.

**The right answer** is two sentences. NOTES.md ends one "at . ! or ? before a space, but not after an
initial". Both of these stops are before a comma, and the first is after an initial too.

**The program** lists four: "Na H. T.,", "o Waikato, tenei kōrero.", "He huka, &c.," and "nga kai."
`l` gives the use's line as "o Waikato, tenei kōrero.", with no … to say that its start is missing.
"6d., mo te tau" and `"Kei hea?", ka ui ia` are split in the same way.

### Bug 5: a large `--reprint-words` makes loading take minutes
**Input.** Ten texts of 200,000 words, with no reprints, and `--reprint-words 100000`. Nothing turns
reprints off, so an editor who wants to see the spread with them left in may well try a large number.

**The right answer** is a load of a few seconds. README.md gives about 4 for five times as many words,
and sets no limit on the number.

**The program** takes 169 seconds, and shows nothing meanwhile. It takes 1 second with 10 or 100, 5
with 1,000, and over 30 with 10,000. Ten million words in 2,000 texts take 17 seconds with 1,000.

### For the owner to decide
These follow the written rules or look deliberate, but could mislead an editor. I saw each of them.

10. **Which label should the strip drop when two collide?** It drops the later one, however long its
    decade is. With 200 words from 1845, 6,000 from 1855 and 2,000 from 1865, the only labels at 80
    columns are 1840s and 1860s, so nearly three quarters of the strip seems to be the 1840s. In the
    sample, the 1960s have no label, so the first exact uses of kōrero seem to be from the 1900s.
11. **Should a neighbor's spellings be counted together?** With `ā,aa`, "Te reo Maori.", "Taku reo
    Maaori." and "Tōna reo Māori." give reo three neighbors that are each seen once, and so rank last.
    Even maaori and māori stay apart, though the table equates them.
12. **Should a text of under 10 words be a reprint?** Five writers whose whole texts are "Tena koe."
    give koe 1 use by 1 writer, though NOTES.md says that greetings count each time. And Mere's "He
    kēkē tēnei." is a reprint of Hēmi's "He keke tēnei.", so kēkē has no exact use to count. That
    matters if editors load one-line citations. The rule is in NOTES.md, but README.md says 10 or more.
13. **Should the load warn of a header that has a blank line in it?** If "date: 1860" is followed by a
    blank line and then "writer: Hēmi", the text is unsigned, and the rest of its header is counted as
    words. The dates 0186 and 9999 also load with no warning.
14. **Should these be found?** Each is missed, even loosely. One is a word broken at a line's end
    where the printer opens each line of a quotation with a quote, as in `kore-↵"ro`. The others come
    from PDFs: ko¯rero, with the macron as a character of its own (U+00AF), and tı̄mata, with a
    dotless i (U+0131).
15. **Should a long sentence open at its use?** If the use is the 401st word, Enter on its line shows
    the sentence's start, with the use off the screen, and so does the list of sentences. A waiata or
    a scan with no full stops or blank lines is all one sentence.
