# kupu

A terminal viewer for the editors of a Māori dictionary. It lays a collection of dated texts end to
end as one strip, marks where a word occurs, and zooms from decades to documents to sentences. A
panel says whether the word is widespread or one writer's favorite, and lists its usual neighbors,
for whatever is in view.

    stet build
    tmp/main sample/texts kōrero --variants sample/variants.csv

In the sample, whose texts and writers are made up, *kōrero* is widespread, *otirā* is one writer's
favorite, and *kēkē* (armpit) is kept apart from *keke* (cake). Use at least 80 columns by 24 rows.

| Key | What it does |
|-|-|
| `/` | Looks up a word. You can type `ko_rero` for kōrero. |
| Enter or `+`, Esc or `-` | Zooms in and out. |
| ↑ ↓ | Chooses a row. |
| ← → | Moves along the strip, and on past the edge of the view. |
| `n`, `N` | Goes to the next or the previous row that has the word. |
| `v` | Leaves loose matches out of jumps and neighbors, or takes them back in. |
| `?`, `q` | Explains the marks and the measures, and quits. |

## Your files
**The texts** are the UTF-8 `.txt` files in a folder and below it. Each has a header, a blank line
and the text. Only the date is required, and it may be just a year, or a year and a month.

    date: 1863-05-12
    writer: Hēmi Kara
    title: He reta
    note: For your own use. The viewer ignores it.

    E hoa, tena koe.

**The table of variants** is CSV or tab-separated, with no heading. A row lists the spellings of one
word. A row for a vowel alone applies to that vowel in every word.

    ō,oo,ö
    whenua,wenua

## What the panel means
- An **exact** match is your spelling, or one that your table equates with it and that has the same
  vowel lengths. With the table above, *koorero* is exact for *kōrero*.
- A **loose** match is found only by ignoring vowel length, as *korero* is. It may be another word.
- A **reprint** is 10 or more words in a row that came earlier, even with other vowel lengths, listed
  spellings or punctuation. `--reprint-words N` changes the number. A passage counts once, at its
  first printing in view, and for the writer who first published it.
- **Evenness** is 100% if every writer in view uses the word at the same rate (1 minus Gries's DP).
- A word is a writer's **favorite** if they have over half of its uses, at 3 times the other
  writers' rate or more. The others are allowed one more use between them, since they may have
  written too little to need the word. So among three writers with as many words each, uses of 5, 1
  and 1 make a favorite, but 4, 1 and 1 are widespread.
- Any other word is **widespread** if 3 or more writers use it, and either its evenness shows as 50%
  or more, or none of them has over a third of its uses. Otherwise it's **patchy**. There's no
  verdict on fewer than five uses, or with only one writer in view.
- **Neighbors** stand within three words of a match. Those that chance explains least come first.

Ten million words load in about 4 seconds, and take about 750 MB.

## What's proved, and what's only tested
Proved, for every call that returns:
- A match is never exact if its vowel lengths differ from the word's, whatever the table says, and
  a spelling that differs only in vowel length always matches. Reading the lengths from a spelling,
  and applying the table, are only tested.
- Of the printings of a word that were found to be the same, just the first in view counts. Finding
  the reprints and adding up the counts are only tested, against slow, plain versions.
- The stretch that neighbors are taken from is the three words on each side, cut at the edges of the
  document and the view, and it never spans a document boundary. Placing those boundaries, and
  counting and ranking the neighbors, are only tested.
- "Widespread" needs at least three writers, and "favorite" needs a writer with most of the uses.
  Crediting uses to writers, and the rest of each verdict, are only tested.
- Each word in view falls in exactly one column of the strip, and a bar for one match or more is
  never of height zero. Drawing them is only tested.

Only tested: that texts are shown in their original spelling, that a word broken at a line's end is
read whole, that spaces and tabs around a text's lines change no count, verdict or neighbor, that
the panel follows the view, and that a faulty file is reported. Indexes and arithmetic are checked
at run time.
