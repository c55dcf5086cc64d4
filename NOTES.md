# Notes

## Open questions
- **What if closing punctuation comes after its word was released?** It can't stay with its word, and the released caption can't change. The pacer holds the newest word back until another follows or the captioner pauses. A mark that's later than that is refused, and the caller is told.
- **What if one word is wider than a line?** It can't be dropped or overflow, so it's split across lines. Its closing punctuation stays with its last letter.
- **Is a caption cut short when nothing is ready to follow it?** No. That would lose reading time and win back no delay, as when the captioner is late but the speaker is slow.

## Rules that must always hold
1. Two captions are never on screen at once.
2. A caption has one or two lines, and no line is wider than the line width.
3. Every word that was accepted is shown, once and in order, however far behind the captions are.
4. A change of speaker starts a new line.
5. Closing punctuation is on the same line as the end of its word.
6. A correction never changes a caption that has been released.
7. A caption stays up long enough to read. Catching up may shorten that, but never below the minimum.
