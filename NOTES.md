# Notes

## Rules that must always hold
1. Two captions are never on screen at once.
2. A caption has one or two lines, and no line is wider than the line width, counting its label.
3. Every word and sign that was accepted is shown, once and in order, whatever the delay, the labels or the number of lines. Only closing punctuation with no waiting word is left out, and the caller is always told.
4. A change of speaker starts a new line.
5. Closing punctuation is on the same line as the end of its word.
6. A correction never changes a caption that has been released.
7. A caption stays up long enough to read. Catching up may shorten that, but never below the minimum.
8. A word is never run into a next one that was typed apart from it, unless it's a listed elision. A currency sign never is, whatever the rules list.
9. No text or language tag in a push, a correction or a name stops the calling program.
10. With labels on, every turn begins with its own speaker's label, in the same caption as the start of its first word, and no label is shown anywhere else.
11. One speaker's caption that fits on one line is shown on one line, unless it ends partway through a word.
12. A waiting number is never broken between its thousands where another break between words would do.

## Other rules

### Characters
- Text is shown in Unicode's composed form (NFC). Most characters take one column, a combining accent none, and a wide character two. The selector that turns a sign such as ⚠ into an emoji takes one.
- A character that can't be seen, such as a zero-width space, a soft hyphen or a change of direction, is left out, and text with nothing else is blank. A joiner or a selector is kept if it's part of a visible character, as in an emoji.
- A closing mark with a joiner or a selector is read as the plain mark, unless the rules list that very form. But an apostrophe with one doesn't elide if it's pushed apart from its word. A closing mark with an accent is an ordinary character, and so is an opening mark with any of the three.

### Spacing
- A mark follows the rules of its own language tag. If only the other language lists it, it follows that one's, except that it never joins the next word.
- The rules decide the spaces around a mark at either end of a word, whatever was typed, and those come out as plain spaces. So they do for an opening mark that follows another mark, as in l’«eau», unless it's a currency sign, as in U.S.$. Other marks inside a word, as in 10:30, are left alone, and so is a no-break space there, which keeps both sides on one line.
- A closing mark is spaced by its own rule even straight after an opening one, unless that's a straight quote.
- A space between a mark and its own word is the mark's, so it doesn't count as typing two words apart. So 20 %/h shows as 20%/h, noon )—or as noon)—or, and dit,( eau as dit,(eau.
- An opening mark that's typed straight after a word's last letter or digit, or after a no-break space, keeps the spaces that were typed. So déclaré« Faites shows as typed, and counts as one word. If that's wider than a line, along with the rest of any number that it ends in, it's split before the «.
- A sign that's typed against a letter stays against it, as in 5 M$. One that's pushed alone isn't against anything, so in French M and then $ show as M $.
- A currency sign is any character that Unicode calls one. If it's listed as opening and begins a word, a no-break space after it shows as a plain one, and still keeps both sides on one line. With plain spaces, as in English $ 5, a line may end on either side of it.

### Elisions
- A joining mark joins the next word if the whole run of letters and digits before it is waiting, and is listed by the mark's own language. So ‘3D’ et shows as typed. That's settled when the mark is typed, and again if the push before it is corrected or removed.
- An apostrophe that's typed against the next word begins that word, as in ’90s, and doesn't elide. So l and then ’eau show as l ’eau.

### Which word a mark belongs to
- Any mark that both opens and closes is read as closing when it stands alone.
- After a space or at the front of a push, a straight quote that's listed as opening also opens if it's typed against a sign or an ellipsis, or comes again before the next space, as in "%, "... and '?'. Before other closing marks it closes along with them, as in "?Do, unless they begin a word. For this rule, a no-break space counts as a space, and any currency sign as a sign. The mark straight after it isn't set off, so French ':' shows as typed.
- Periods, an ellipsis, an apostrophe (' or ’), a sign, a currency sign and a mark that also opens begin a word if they lead straight into a letter or a digit, as in .5. Before anything else, as in .—dit or $/h, they close the word before them.
- Any other closing mark never begins a word, and nor does one that ends a clause. It closes the word before, along with any closing marks in front of it, and a space parts it from a letter or a digit. So ),and shows as ), and, while »—dit gets no space.
- Marks that close the word before are parted from an opening mark by a space, unless they end an elision. So home and then .“Go” show as home. “Go”.
- A closing mark joins the word before it, even if it's tagged with another speaker, or its own word was removed. So a new speaker's lone … ends the last speaker's line.
- Late punctuation is left out up to the first thing that isn't closing punctuation, so a late »—dit shows as —dit. A listed sign with no word to join begins one. A correction's front is treated as a push's is.

### Breaks
- Breaks prefer, in order: a change of speaker or the end of a sentence, the end of a clause, and a change of language or a `break_before` word. They avoid stranding a sentence's last word, and following a `keep_with_next` word. Captions are packed fuller when they're behind.
- The rules' words match in either case, so mme matches Mme. Only a title that's listed with a period needs its capital: MM. matches as listed or all in capitals, so 50 mm. ends a sentence.
- A word that's wider than a line is split, before an opening mark or after a hyphen or another mark where that suits, and otherwise between letters. No hyphen is added, since it could spoil an address.
- An opening mark is on the line where its word starts. It can still end a line if no word of its speaker's is waiting, or if no line can hold it along with the word's first letter and that letter's closing marks. A straight quote inside a word, as in said—"go, may end a line if the word is split.
- Two speakers may share a caption, a line each.
- A caption's words and its break are chosen before its two lines become one. So the freed line takes no more words, and the reading time counts the new space.
- An opening mark or an elision is part of the word after it, so a caption that ends between them keeps its break. If no word of that speaker's is waiting after it, the caption may go on one line.
- A number's digits may be of any script, and its parts may have different language tags. One that has to be broken begins a caption, and is kept in that one if it can be. A caption is full once the next number won't fit in it whole.

### Labels
- A label counts as part of its line when breaks are chosen. One that's alone on a line has its turn's speaker.
- A name has to fit in both languages, even if the speaker has a name of their own in the other, so the sample rules and 32 columns allow 27 letters. A blank name is never refused as too wide, or because there's no name to take away.
- A name is shown as typed, once it's composed, its invisible characters are left out and its white space is tidied. A no-break space there is white space like any other.
- A speaker who is named in only one language has that name in both. Labels follow names, corrections and removals until their caption is released.
- A typed >> is an ordinary word. It begins no turn, and doesn't count in `label_bytes`.
- If an opening mark is tagged differently from its word, the word's language chooses the name, so a French « and then an English Yes get the English label. A mark with no word of its speaker's after it goes by its own tag.
- A turn begins in the middle of a word that's wider than a line if the caption is late enough, as every caption is when `turn_gap_ms` is 0. The rest of the word then counts as the turn's first word.
- A label's colon is spaced as a pushed one would be in the language of the turn's first word, so the rules have to list it as closing and as spaced.
- `turn_gap_ms` has to be in range even with labels off.

### Timing
- The newest word waits for the next word or a pause, even past `max_wait_ms`, though the front of one that's wider than a line may go sooner. After a pause it's shown even if it's an opening mark or an elision such as l’.
- Words are shown in the order pushed, whatever their times. A word timed later than now is refused.
- A correction or a removal restarts the pause from the last push or poll.
- In judging whether another caption is ready to follow a late one, that next caption has the label that it would have if it followed at once.
