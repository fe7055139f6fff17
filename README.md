# kupu

Kupu helps the editors of a Māori dictionary to tell whether a word is widespread or one writer's
favorite. It runs in a terminal, lays a collection of dated texts end to end as one strip, and marks
where the word occurs. You can then see who uses it, and read each sentence in its original spelling.

## An example
The sample's texts and writers are made up. Run this in a terminal of at least 80 columns by 24 rows:

    stet build
    tmp/main sample/texts kōrero --variants sample/variants.csv

```
 kōrero  All texts
exact: kōrero 5 · koorero 3   loose: korero 13
all   ··○····○····○··○·○○·······○···○···○·····○····○·○··●··●···●··●····●·●●···●·
exact                                                   ▄  ▄   ▄  ▄    ▄ ▄▄   ▄
loose   █    ▄    ▄  ▄ ▄▄       ▄   ▄   ▄     ▄    ▄ ▄
      ┣━━━━━━━━━━━━├───────────────────├─░░░─────├────├──────────├────────░░░░──
      1840s        1860s               1880s          1960s      1990s
Decade                       exact loose  │ In view            exact loose  both
1840s  ···○○······○········○     0     4  │ found                  8    13    21
1860s  ··○·○○·······○····○··     0     5  │ without reprints       7    12    19
1880s  ···○···········○·····     0     2  │ texts, of 12           4     7    11
1900s  ·········○········○··     0     2  │ writers, of 10         4     5     9
1960s  ····●·····●·······●··     3     0  │ decades, of 6          2     4     6
1990s  ··●······●·●·●·····●·     5     0  │ evenness             33%   63%   89%
                                          │ exact  widespread
                                          │ loose  widespread
                                          │ both   widespread
                                          │ Neighbors                exact loose
                                          │ tawhito                      2     1
                                          │ maaori                       2     0
                                          │ ia                           2     0
                                          │ pai                          1     1
                                          │ tēnei                        2     0
/ word  +- zoom  ←→ move  n N match  w writers  l lines  v loose  ? help  q quit
```

The strip runs from the oldest text to the newest. It marks **exact** matches with ●, and *koorero* is
one, since the sample's table says that oo is ō. It marks **loose** matches with ○. Those are found
only by ignoring vowel length, as *korero* is, so they may be another word. Reprints are shaded ░.

**The verdict** is in the panel on the right. Read down the column "both": the word is found 21 times,
or 19 if each reprinted passage counts once, and 9 of the 10 writers use it. Its evenness is 89%, where
100% would mean that they all use it at the same rate. So the verdict below is "both widespread". The
two lines above that judge the exact and the loose matches by themselves.

To go from there to a writer and a sentence:
1. Press `w` to list the writers. Wiremu Tai is first, with 5 loose uses.
2. Press Enter to list his lines, one for each use.
3. Press Enter again to read the first one's sentence, "Ka tu te kaumatua ki te korero mo te whenua."
4. Press Esc three times to zoom out through its text and its decade to all the texts.

Now type `/otira_` and press Enter. The underscore adds a macron, and the verdict on *otirā* is
"favorite of Wiremu Tai". Try *kēkē* (armpit) too, which is kept apart from *keke* (cake).

## The keys
| Key | What it does |
|-|-|
| `/` | Looks up a word. |
| Enter or `+`, Esc or `-` | Zooms in and out, or opens the chosen row and goes back. |
| ↑ ↓ | Chooses a row. |
| ← → | Moves along the strip, and on past the edge of the view. |
| `n`, `N` | Goes to the next or the previous row that has the word. |
| `w` | Lists the writers in view, with their rates in uses per million words. |
| `l` | Lists the lines of all who aren't set aside, with ↺ for a reprint. |
| `x`, `X` | In the list of writers, `x` sets one aside (×) or brings them back. `X` brings everyone back. |
| `v` | Leaves loose matches out of jumps, neighbors, lines and the writers' rate and order, or takes them back in. |
| `?`, `q` | Explains the marks and the measures, and quits. |

End a word with a star to gather its longer forms. `kōrero*` finds *kōrero* and *kōrerotia*, but not
*kaikōrero*. On the command line, put it in quotes, as `'kōrero*'`.

## Your files
**The texts** are the UTF-8 `.txt` files in a folder and below it. Each has a header, a blank line
and the text. Only the date is required, and it may be just a year, or a year and a month. A text is
unsigned if it has no writer, or has `writer: unsigned`.

    date: 1863-05-12
    writer: Hēmi Kara
    title: He reta
    note: For your own use. The viewer ignores it.

    E hoa, tena koe.

A word that's broken by a hyphen or ¬ at a line's end is read whole. Only LF or CR LF ends a line, so
convert a file that has any other line ending. Between letters, ', ’, ‘ and ʼ are all one apostrophe.
A digit is part of its word, as in *kōrero1*, so put a space before a footnote's number.

**The table of variants** is CSV or tab-separated, with no heading. A row lists the spellings of one
word. A row for a vowel alone applies to that vowel in every word.

    ō,oo,ö
    whenua,wenua

## The finer rules
The panel describes only what's in view. NOTES.md has the tie-breaks and the rarer cases.
- An **exact** match is your spelling, or one that your table equates with it and that has the same
  vowel lengths. With a star, a word's start is judged in the same way. A long vowel is never split,
  so *whakaaro* is loose for `whaka*`.
- A **reprint** is 10 or more words in a row that came earlier, even with other vowel lengths, listed
  spellings or punctuation. `--reprint-words N` changes the number. From such a run, a reprint is
  followed across **slips** of up to two words, such as a printer or a scan makes. It counts once, at
  its first printing in view, and for the writer who first published it.
- A word is a writer's **favorite** if they have over half of its uses, at 3 times the other
  writers' rate or more. The others are allowed one more use between them, since they may have
  written too little to need the word. So among three writers with as many words each, uses of 5, 1
  and 1 make a favorite, but 4, 1 and 1 are widespread.
- Any other word is **widespread** if 3 or more writers use it, and either its evenness shows as 50%
  or more, or none of them has over a third of its uses. Otherwise it's **patchy**. There's no
  verdict on fewer than five uses, or with only one writer in view.
- **Neighbors** stand within three words of a match. Those that chance explains least come first, and
  those seen at just one place come last.
- You can **set a writer aside** to see whether the word is widespread among the rest. Their words
  then count nowhere below "found", even where others reprint them, until you bring them back or quit.

## Limits that could mislead you
- **A reprint needs one unbroken run,** and a slip's own words count for the later writer.
- **A star can count a reprint's misread or respelled form again.** If a reprint has *whenuatauga* or
  *wenuatanga* for *whenuatanga*, that's a slip, even with `whenua,wenua` in the table. So `whenua*`
  counts it for the later writer too.
- **A reprint's source is a guess if several would do,** since the texts can't show which was copied.
  That decides who is credited with the word when only the reprint is in view.
- **Only five marks show length:** the macron, diaeresis, circumflex, acute and grave. The table can't
  add another, so even with `ō,õ`, *kōrero* doesn't find *kõrero*.
- **A text that's dated by its year alone comes first in that year.** So a reprint dated 1863 is taken
  for the original of a text dated 1863-05-12.
- **A short text that's the whole of another is a reprint,** however few its words. Five texts that
  each say just "Tena koe." give one use, by one writer.
- **Names are one writer** if they differ only in capitals, hyphens or vowel length, as "Moore" and
  "More" do. But "H. Kara" and "H Kara" are two, and so are "Te Rangi-kāheke" and "Te Rangi kāheke".
- **Files are passed over,** with no warning, if their names don't end in `.txt`, or if they or their
  folders have names that start with a dot.
- **A header ends at the first blank line.** A `writer:` line below that is counted as words, and
  leaves the text unsigned.

## Speed
Ten million words load in about 4 seconds, and take about 750 MB. A key then takes under half a
second, or a second or two if a star matches most of the collection or you open a sentence of a million
words. If those words are 1,000 printings of one text, with slips, they load in up to 8 seconds. Keep
each printing in a file of its own, since in one file they take half a minute or more. Loading is
also slow with `--reprint-words` in the thousands, and a larger number can take minutes.

## What's proved, and what's only tested
The proofs start from what has been read from your files and keys, and stop short of the screen. They
allow for writers who are set aside, and for loose matches that `v` has left out. These are proved:
- **The collection** has each loaded text's words, in order, and no others.
- **A match** is never exact unless it has your word's vowel lengths, whatever the table says. Every
  use of your own spelling is exact, and every use that differs only in vowel length is found. No other
  word is found, unless the table lists it with yours. With a star, it's the match's start that has to
  have those letters and lengths. Adding a star never loses a match, or makes an exact one loose.
- **Exact and loose matches stay apart** in the panel, and their uses add up to "both". Before it's
  cut to fit, the line of spellings adds up to the matches of each kind.
- **A reprint that's been found counts once** in the word's uses and writers, in each writer's words,
  and in the view's totals of texts and decades. A word is only taken for a reprint of an earlier word
  that it agrees with.
- **Each verdict** is given just when its rule says so, and evenness is 1 minus Gries's DP, to the
  nearest percent.
- **Each writer** with words in view has a row with their own words, uses and rate, and their lines
  are those uses, in order. The uses of those who aren't set aside add up to "without reprints".
  Setting a writer aside changes no writer's figures or uses, and bringing everyone back restores the
  panel's figures.
- **The neighbors** are just the other words within three of a match that counts, in the same text and
  in view, and their counts are right. One that's seen at one place never comes before one seen at more.
- **The panel's figures, the writers and the lines** are always those of the current word and view.

The rest is only tested, much of it against slow, plain models on generated collections.
- **Reading** is only tested: that each text is loaded or reported, its date, writer and order, its
  words, vowel lengths and sentences, where decades end, the table, a lookup, and what each key does.
- **Finding reprints** is only tested: which spellings agree, that the passage around a word is
  repeated too, that none is missed, how slips are crossed, and which earlier word is chosen. Every
  figure below "found" depends on that, and so do the writers and their lines.
- **Some matching** is only tested: which matches the table adds or makes exact, and that a star finds
  every longer form, and calls it exact when it should.
- **Some figures** are only tested: each spelling's own count, the view's total of writers, how many
  texts and decades have the word, that the writers are in order and listed once each, and the rest of
  the neighbors' order.
- **All drawing** is only tested, including that texts appear in their original spelling and that
  each match is marked on the strip. Behind it, it's proved that each word in view falls in one of the
  strip's columns, that a match's bar is never of height zero, that a text's sentences lie end to end,
  and that marking a sentence's matches changes none of its characters.

It isn't proved that the program never crashes or hangs. Indexes and arithmetic are checked as it runs.
