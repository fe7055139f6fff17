/       look up a word      ↑ ↓  choose a row (or PgUp, PgDn, Home, End)
Enter + zoom in, or open    ← →  move along the strip, past the view too
Esc -   zoom out, or back   n N  next or previous row with the word
w       list the writers    v    loose matches in jumps, neighbors, lists
l       list all the lines  x    after w: set a writer aside (×), or undo
q       quit                X    bring every writer back

all     the whole collection: ● exact, ○ loose, ◉ both. The view is lit.
▁▄█     how many matches are at that point    ░ ▓ ↺  a reprinted passage
├── ┣━━ a decade, text or sentence, and the one that's chosen
kōrero* a lookup with a star finds longer forms too, such as kōrerotia
exact   your spelling, or your table's equivalent with its vowel lengths
loose   matches only if vowel length is ignored, so may be another word

Every figure below "found" counts a reprinted passage once, for its first
writer, unless they're set aside. Unsigned texts count as one writer.
rate        a writer's uses per million words
evenness    100% if every writer in view uses the word at the same rate
favorite    one writer has most of the uses, at 3 times the others' rate
            or more, even if the others had one more use between them
widespread  3 or more writers, and 50% even or none has over a third
patchy      neither of those. A word that fits both is a favorite.
