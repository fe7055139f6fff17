/       look up a word      ↑ ↓  choose a row (or PgUp, PgDn, Home, End)
Enter + zoom in             ← →  move along the strip, past the view too
Esc -   zoom out            n N  next or previous row with the word
q       quit                v    loose matches in jumps and neighbors

all     the whole collection: ● exact, ○ loose, ◉ both. The view is lit.
▁▄█     how many matches are at that point in the view
├── ┣━━ a decade, text or sentence, and the one that's chosen
░ ▓ ↺   a reprinted passage

exact   your spelling, or one that your table equates with it and that
        has the same vowel lengths
loose   matches only if vowel length is ignored, so may be another word

Every figure below "found" counts a reprinted passage once, and credits
it to its first writer. Unsigned texts count as one writer in all.

evenness    100% if every writer in view uses the word at the same rate
favorite    one writer has most of the uses, at 3 times the others' rate
            or more, even if the others had one more use between them
widespread  3 or more writers, and 50% even or none has over a third
patchy      neither of those. A word that fits both is a favorite.
