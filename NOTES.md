# Notes

## Open questions
- **Can the table make a plain spelling exact?** Today it can't. If a row lists `kēkē,keke`, then
  keke is still a loose match, since it may be the other word. The panel's "both" column gives the
  spread for an editor who knows that there's no other word.
- **How long is a reprinted passage?** Today it's 10 words in a row, so that greetings and set
  phrases still count each time. `--reprint-words` changes that.
- **Who wrote the unsigned texts?** Today they count as one writer between them, so that they can't
  make one person's word look widespread.

## Rules that always hold
1. I see every text in its original spelling.
2. A match that depends on ignoring vowel length is never counted as exact.
3. A reprinted passage counts once toward spread: never twice, and never not at all.
4. A word's neighbors never come from another document.
5. Every occurrence in view is marked on the strip, however far out I zoom.
6. The panel describes what's in view now, and nothing else.
7. No text is left out of the collection without my being told.
