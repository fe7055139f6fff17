# kupu

A terminal viewer for the editors of a Māori dictionary. It lays a collection of dated texts end to
end as one strip, marks where a word occurs, and zooms from decades to documents to sentences. A
panel says whether the word is widespread or one writer's favorite, and lists its usual neighbors,
for whatever is in view. You can list who uses the word, read their lines, and set a writer aside to
see whether it's widespread among the rest.

    stet build
    tmp/main sample/texts kōrero --variants sample/variants.csv

In the sample, whose texts and writers are made up, *kōrero* is widespread, *otirā* is one writer's
favorite, and *kēkē* (armpit) is kept apart from *keke* (cake). Use at least 80 columns by 24 rows.

| Key | What it does |
|-|-|
| `/` | Looks up a word. You can type `ko_rero` for kōrero, and `kōrero*` to gather its longer forms too. |
| Enter or `+`, Esc or `-` | Zooms in and out. |
| ↑ ↓ | Chooses a row. |
| ← → | Moves along the strip, and on past the edge of the view. |
| `n`, `N` | Goes to the next or the previous row that has the word. |
| `w` | Lists the writers in view. Enter lists the chosen one's lines, and Esc goes back. |
| `l` | Lists the lines of all who aren't set aside. Enter zooms to the chosen line's sentence. |
| `x`, `X` | In the list of writers, `x` sets one aside or brings them back. `X` brings everyone back. |
| `v` | Leaves loose matches out of jumps, neighbors, lines and the writers' rate and order, or takes them back in. |
| `?`, `q` | Explains the marks and the measures, and quits. |

`kōrero*` finds kōrero and every word that starts with it, such as *kōrerotia*, but not *kaikōrero*.
The star goes once, at the end. On the command line, put it in quotes, as `'kōrero*'`, so that the
shell leaves it alone.

## Your files
**The texts** are the UTF-8 `.txt` files in a folder and below it. Each has a header, a blank line
and the text. Only the date is required, and it may be just a year, or a year and a month. A text is
unsigned if it has no writer, or has `writer: unsigned`.

    date: 1863-05-12
    writer: Hēmi Kara
    title: He reta
    note: For your own use. The viewer ignores it.

    E hoa, tena koe.

A word that's broken by a hyphen or ¬ at a line's end is read whole. Only LF or CR LF ends a line, so
convert a file that has any other line ending. Between letters, ', ’, ‘ and ʼ are all one apostrophe.
A digit is part of its word, so *kōrero1* isn't a use of *kōrero*. Put a space before a footnote's
number.

**The table of variants** is CSV or tab-separated, with no heading. A row lists the spellings of one
word. A row for a vowel alone applies to that vowel in every word.

    ō,oo,ö
    whenua,wenua

## What the panel means
- An **exact** match is your spelling, or one that your table equates with it and that has the same
  vowel lengths. With the table above, *koorero* is exact for *kōrero*. The lengths are the same if
  they agree in order, once short vowels are left out of the spelling that has more vowels. So with
  `ināianei,nāianei`, each is exact for the other, but with `kēke,kekē`, each is loose.
- A **loose** match is found only by ignoring vowel length, as *korero* is. It may be another word.
- With a **star**, a word's start is judged in the same way, and the whole word is one use. A long
  vowel is never split, so *kaainga* is loose for `ka*`, and so is *whakaaro* for `whaka*`.
- The **line of spellings** lists the exact ones and then the loose ones, commonest first. If they
  don't all fit, it keeps the commonest of each kind, and has … where it's cut.
- A **reprint** is 10 or more words in a row that came earlier, even with other vowel lengths, listed
  spellings or punctuation. `--reprint-words N` changes the number. A passage counts once, at its
  first printing in view, and for the writer who first published it.
- A reprint is followed across **slips**, such as words that were changed, added, dropped, split or
  joined. From each run of 10, it's compared forward and backward with the first printing of those
  words. Where the two stop agreeing, up to two words are skipped in each, if the next three then
  agree. The fewest words in all are skipped, and then the fewest in the later printing. That goes on
  until no skip works or either text ends, and the words that agree are reprinted like any others.
  **The limit:** a passage still needs one unbroken run, and a slip's own words count for the later
  writer, unless they're a reprint in their own right.
- A word reprints **one earlier word** at most, so a later text never makes two earlier uses one. If
  several would do, an unbroken run beats agreement across a slip, and among runs, the one that starts
  first in the later text wins. Any other tie goes to the earliest of the words. **That choice is a
  guess,** since the texts can't show which was copied. It decides who is credited with the word when
  only the reprint is in view.
- **Evenness** is 100% if every writer in view uses the word at the same rate (1 minus Gries's DP).
- A word is a writer's **favorite** if they have over half of its uses, at 3 times the other
  writers' rate or more. The others are allowed one more use between them, since they may have
  written too little to need the word. So among three writers with as many words each, uses of 5, 1
  and 1 make a favorite, but 4, 1 and 1 are widespread.
- Any other word is **widespread** if 3 or more writers use it, and either its evenness shows as 50%
  or more, or none of them has over a third of its uses. Otherwise it's **patchy**. There's no
  verdict on fewer than five uses, or with only one writer in view.
- **Neighbors** stand within three words of a match. Those that chance explains least come first, and
  those seen at just one place come last. A place that's near both an exact match and a loose one is
  in both counts, but counts once for the order. A match, even a loose one, is never listed as a
  neighbor.
- A **writer's row** has their words, their exact and loose uses, and their **rate**, in uses per
  million words. It counts as the panel does, so a writer can be in view through another's reprint.
- A **line** is one of those uses in its sentence, with its text's date, ● for exact or ○ for loose,
  and ↺ if it's a reprint.
- A writer who's **set aside** is marked ×, and their words count nowhere below "found", even where
  others reprint them. That lasts until you bring them back, or quit.

Ten million words load in about 4 seconds, and take about 750 MB, even with a book printed twice or
a notice printed a thousand times, with slips. A collection that's nothing but 1,000 printings of one
text, with a slip every 20 words, takes up to 8 seconds. Keep each printing in a file of its own,
since repeats with slips within one file take time that grows with the square of their number. In one
file, those 1,000 take about 30 seconds.

On ten million words, a key takes under half a second, even for a word with over a million matches.
A starred lookup is about as quick as a plain one with as many matches, though one that matches most
of the collection takes a second or two. The other exception is reading an enormous sentence: zooming
in to a million words with no full stop or blank line takes about a second, though its lines are as
quick as any.

## Limits that could mislead you
- **A star can count a reprint's misread or respelled form again.** If a reprint has *whenuatauga* or
  *wenuatanga* for *whenuatanga*, that's a slip, even with `whenua,wenua` in the table. So `whenua*`
  counts it for the later writer too.
- **Only five marks show length:** the macron, diaeresis, circumflex, acute and grave. The table can't
  add another, so even with `ō,õ`, *kōrero* doesn't find *kõrero*.
- **A text that's dated by its year alone comes first in that year.** So a reprint dated 1863 is taken
  for the original of a text dated 1863-05-12.
- **A short text that's the whole of another is a reprint,** however few its words. Five texts that
  each say just "Tena koe." give one use, by one writer.
- **Names are one writer** if they differ only in capitals, hyphens or vowel length, as "Moore" and
  "More" do. But "H. Kara" and "H Kara" are two, and so are "Te Rangi-kāheke" and "Te Rangi kāheke".
- **Files are passed over,** with no warning, if their names don't end in `.txt`, or if they or their
  folders have names that start with a dot.
- **A header ends at the first blank line.** A `writer:` line below that is counted as words, and
  leaves the text unsigned.
- **`--reprint-words` in the thousands loads slowly,** and a larger number can take minutes.

## What's proved, and what's only tested
The proofs start from what has been read from your files and keys. That reading is only tested: what
makes a word, its vowel lengths, the table, a lookup, each text's date and writer, the order of the
texts, and where decades and sentences end. Nor is it proved that the program never crashes or hangs.

Proved:
- **The collection** has each loaded text's words, in order, and no others. No word is put in the
  wrong text.
- **Without a star, a match** is never exact unless it has the same vowel lengths as your word, by the
  rule above, whatever the table says. So its long vowels are as many and as long, and if it has as
  many vowels, each is as long as yours. Every use of your own spelling is exact, and every use that
  differs only in vowel length is found. No other word is found, unless the table lists it with yours.
  Which matches the table adds or makes exact is only tested.
- **Adding a star** never loses a match, and never makes an exact one loose. Vowel length aside, each
  match starts with your word or one that the table lists with it, and it's exact only if that start
  has your word's vowel lengths. It's only tested that every longer form is found, and is exact when
  it should be.
- **Exact and loose stay apart.** Each of those columns of the panel is worked out from the view's
  matches of its own kind alone. Their uses add up to "both", with reprints and without. Before it's
  cut to fit, the line of spellings adds up to the view's matches of each kind. Each spelling's own
  count is only tested.
- **A reprint that's been found counts once:** at its first printing in view, and for its first
  writer, unless they're set aside. That holds for the word's uses, its number of writers, each
  writer's words, and the N in "texts, of N" and "decades, of N". The N in "writers, of N", and how
  many texts and decades have the word, are only tested.
- **A word is only taken for a reprint** of an earlier word that it agrees with. The rest of finding
  reprints is only tested: which spellings agree, that the passage around the word is repeated too,
  that no reprint is missed, which earlier word is chosen, that a later text changes no earlier word's
  credit, and that a reprint is followed across slips but not into the next text. Every figure below
  "found", and the writers and their lines, depend on which reprints were found.
- **Each writer** with words in view has a row, with the words and the uses that are credited to
  them. Their rate is rounded to the nearest whole number, with halves going up. The uses of those who
  aren't set aside add up to "without reprints", exact and loose each by itself. It's only tested that
  the rows are in order, that none is repeated, and that a tiny rate shows as "<1".
- **The lines** list the uses that count for the chosen writer, or for all who aren't set aside, in
  the strip's order. None is missing, unless it's loose and `v` has left it out. Fetching a line's
  words, and cutting them to fit, are only tested.
- **Setting a writer aside** changes no writer's figures, or which uses their lines are for. Bringing
  everyone back restores the panel's figures. Which writer a key sets aside or opens, and that they
  stay aside, are only tested.
- **A neighbor's** exact count is how often it stands within three words of an exact match that
  counts, in the same text and in view. Its loose count goes by loose matches in the same way, unless
  `v` has left them out. Every such word is a neighbor unless it's a match itself, and no other word
  is. One that's seen at one place never comes before one that's seen at more. The rest of their
  order is only tested, and the panel shows only as many as fit.
- **Each verdict** is given just when its rule above says so, and evenness is 1 minus Gries's DP, to
  the nearest percent.
- **The panel's figures, the writers and the lines** are always those of the current word and view.
  Where each key takes the view is only tested.
- **On the strip,** each word in view falls in exactly one column, a column counts its own exact and
  loose matches, and a bar for one match or more is never of height zero.
- **A text's sentences** lie end to end, and marking a sentence's matches changes none of its
  characters. Fetching a sentence from its text, and evening out its spaces, are only tested.

No proof reaches the screen, so all drawing is only tested:
- src/model.tests compares the drawn panel, line of spellings, rows' counts, writers and lines with
  a slow, plain model, on generated collections and keys, with a star and without.
- src/spellings_view.tests checks that a line of spellings that's cut keeps the commonest of each kind.
- src/lines_view.tests checks that a line is in its original spelling and shows its use, and that the
  uses start in one column. A use that's wider than the line shows its start.
- src/view.tests reads texts back from the list of sentences and from each sentence's page, to see
  that they're in their original spelling.
- src/strip_view.tests checks that each match is marked, and which labels are kept, at every zoom.

src/reprints.tests compares the reprints that are found with a slow model that follows each one to
its end, on generated copies of copies. It also checks that adding a last text changes no earlier
word's first printing. src/variants.tests compares a starred match with trying every start of the
word as a whole word.

Also only tested: that a word broken at a line's end is read whole, that invisible characters, the
kind of apostrophe, and spaces and tabs around a text's lines, change no count, verdict or neighbor,
and that each text is either loaded or reported. Indexes and arithmetic are checked at run time.
