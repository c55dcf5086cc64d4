# Bilingual Live Caption Pacer

This library turns a live captioner's English and French words into timed captions of one or two lines. Your C program keeps the video and the clock, and pushes words and corrections. The library spaces and breaks them by your rules for each language, holds each caption long enough to read, and shortens that toward a minimum when it falls behind.

## Try it

These commands build the library and replay a sample briefing, in which one late correction is refused. Give replay `--labels` to show who is speaking.

    stet release pacer.stet --lib c -o out
    cc -O2 -iquote out hosts/c/replay.c out/libpacer.a -pthread -o out/replay
    out/replay < hosts/c/briefing.feed

Here is one of its captions, with each line's speaker at the left:

    11.92 to 14.99 s, 3.52 s behind
      2| Merci. La consigne :
      2| « faites bouillir l’eau ».

## Call it

Save this as hello.c, and run the command below it.

```c
#include <stdio.h>
#include <string.h>
#include "canadian_rules.h"

int main(void) {
  pacer_Settings settings = pacer_default_settings();
  pacer_PacerOrProblem made = pacer_Pacer_new(&settings, &canadian_english, &canadian_french);
  if (made.kind == pacer_PacerOrProblem_failed) return 1;
  pacer_Pacer *pacer = &made.ok;

  const char *text = "Attention: «crue»";
  pacer_Word word = {
    .text = {(const uint8_t *)text, strlen(text)}, .language = pacer_Language_french, .speaker = 1};
  pacer_ReceiptOrProblem pushed = pacer_Pacer_push(pacer, &word, /* spoken */ 0, /* now */ 400);
  if (pushed.kind == pacer_ReceiptOrProblem_failed) return 1;

  for (int64_t now = 400; pacer_Pacer_has_waiting_words(pacer); now += 40) {
    pacer_CaptionOrNoneOrProblem polled = pacer_Pacer_poll(pacer, now);
    if (polled.kind == pacer_CaptionOrNoneOrProblem_failed) return 1;
    if (!polled.ok.is_some) continue;

    pacer_Caption *caption = &polled.ok.value;
    for (size_t at = 0; at < caption->lines.size; at++) {
      pacer_Text line = caption->lines.data[at].text;  // UTF-8, with no zero byte after it.
      printf("%.*s\n", (int)line.size, line.data);     // Attention : « crue »
    }
    pacer_drop_Caption(caption);
  }
  pacer_drop_Pacer(pacer);
}
```

    cc -iquote out -iquote hosts/c hello.c out/libpacer.a -pthread -o out/hello && out/hello

| Call | What it does |
|-|-|
| `pacer_Pacer_push` | Adds text, with a language, a speaker and a time. Its receipt has an id. |
| `pacer_Pacer_correct`, `pacer_Pacer_remove` | Replace or take back a waiting push, by its id. |
| `pacer_Pacer_name_speaker` | Names a speaker in one language. Blank text takes that name away. |
| `pacer_Pacer_poll` | Releases the next caption if one is due. Call it every frame, and show what it returns until `end_ms`. |
| `pacer_Pacer_delay_ms` | Says how long ago the next word to be shown was spoken. |
| `pacer_describe` | Says why a call was refused. |

Times are milliseconds on one clock that never goes back. out/pacer.h describes every field, and hosts/c/canadian_rules.h has the sample rules that the examples here use.

| Setting | Default | Meaning |
|-|-|-|
| `line_width` | 32 | Columns in a line, up to 255, and at least 2 with labels |
| `characters_per_second` | 15 | The reading speed |
| `min_display_ms` | 1,500 | No caption is shown for less |
| `pause_ms` | 1,000 | After this long with no push or correction, all that's waiting is due |
| `max_wait_ms` | 3,000 | After this long, a word no longer waits for its caption to fill |
| `catch_up_from_ms` | 4,000 | Past this delay, a caption is shortened if the next one is due |
| `catch_up_full_ms` | 10,000 | At this delay, it's shortened to the minimum |
| `has_labels` | false | Each turn begins with its speaker's label |
| `turn_gap_ms` | 10,000 | A caption that starts this long after the last one ended begins a turn. At 0, each one does |

A turn also begins with the first line, and at each change of speaker. Its label is `>>`, or `>> Minister:` if the speaker has a name.

## Limits

### What your program must do
- Check every result, since none of a refused push is shown. Closing punctuation that comes after its word was released is refused if it's alone, and otherwise is left out, which the receipt reports. Losing a late ? or decimal comma can change the meaning.
- Push short pieces, since a long push can't be corrected once its front is released.
- Push `3,5` and English `$5` whole. In two pushes they show as `3, 5` and `$ 5`.
- Give each person their own speaker number, since renaming begins no turn.
- Check the times that you pass. One that's too far ahead blocks pushes until then.
- Use a pacer from one thread at a time. Rules that aren't UTF-8 abort the program, as do an impossible size, a word that overlaps the pacer in memory, and running out of memory.

### Ids and removals
- The first waiting word can't be removed before a closing mark that was pushed after it, so remove the mark first.
- A removed id is refused as `unknown_id`, but as `already_released` once a later push is shown.
- In replay, a refused `say` takes no id.

### Timing
- The delay has no limit. It keeps growing while speech outruns the minimum display time.
- A blank screen can follow a shortened caption, since a new push restarts the pause.

### Breaks
- `Jan.` and `officer—Dr.` count as ending a sentence, and `St.` never does.
- A last word such as `$500.` can be stranded in its own caption. A word that's wider than a line can be split badly, such as just after its `#`.
- A word that begins with exactly three digits continues the same speaker's word that ends in a digit, so both `250 000` and `2019 300` stay on one line. A number is still broken if it's wider than a line, only its front fits beside a label, its front has been released, or it's all that's waiting at `max_wait_ms`.

### Spacing and quotes
- A sign such as % joins the last waiting word, even another speaker's number.
- A lone straight quote closes, so `said " hello "` shows as `said" hello"`. To open with one, type it against its word.
- Beside other marks, a straight quote can be misread. `said "!go now"` shows as `said"! go now"`, and `"no` and then `"...` show as `"no "...`.
- A period may begin a word, as in `.ca`, so a mistyped `.Do` can begin a line.
- French `(%)` shows as `( %)`, and `« … et` as `«… et`.
- A closing ’ can look like a French elision, so `‘élu(e)s’ et` shows as `‘élu(e)s’et`, and `‘vitamine C’ et` as `‘vitamine C’et`. Quote with « » or “ ” instead.

NOTES.md has the finer rules.

## What's proved

### Words
- No word is dropped. Captions show all accepted text that isn't corrected or removed, once and in order, apart from white space, invisible characters and late punctuation that the receipt reports. A listed sign is always kept.
- A correction keeps its push's id, place and times, and a removal leaves none of the push. Neither changes other text, apart from the space after a joining mark, and both are refused once any of the push is released.
- Ids count up from 1, and none is given twice.

### Lines
- A caption has one or two lines, and none is wider than the line width, counting its label.
- The words of a line have one speaker, though a closing mark goes with the word before it, whoever typed it.
- One speaker's caption is on one line if it fits there, unless it ends partway through a word. Putting it there keeps the same words, with one space for a break between them.
- No line ends between a waiting number's thousands if it, or the line above it, could end at another break between words. That break has to fit beside any label, and to keep the newest word back until a pause.
- A closing mark only begins a line if it leads into a word as in `.5`, opens one as in `"yes"`, or is a sign that had no waiting word to join.

### Times
- A caption never starts before the last one ends, and its delay is that of its first word.
- It's shown for at least the minimum, and gets its full reading time, labels included, unless its delay is past `catch_up_from_ms`. Past `catch_up_full_ms` it gets just the minimum, if a pause or `max_wait_ms` has made more text due.
- A poll of a free screen releases waiting text after a pause, or once the first word has waited `max_wait_ms` and another follows it. One speaker's text that fits on one line is never released sooner.

### Labels
- A line has a label just if labels are on and it begins a turn. The label is exactly the line's first `label_bytes`, and has the speaker's name at that poll, chosen by the first word's language.
- The turn's whole first word follows its label if it fits. Otherwise the label is alone on the top line, and the word begins the bottom one.
- Naming changes only that one name, and no other call changes any.

### Refusals
- A refused call changes nothing.
- A bad language tag is always refused. So is text that isn't UTF-8, or has a control character other than white space.
- Otherwise a call is only refused for a bad setting or time, an id that's released or isn't waiting, blank text, closing marks that would have no word, or a label or a letter with its marks that's wider than a line.
- No index or sum in this library's code goes out of range, short of 2^56 pushes.

The proofs cover calls that return, in the Stet source, and trust Stet's unicode package. Words and marks there are what the library takes them to be, which depends on spacing that's only tested. A release's out/pacer.h lists the claims. It puts the two `every method` claims under "not proved", as it does any of that form, though the release proves them.

## What's only tested

- Tests check where spaces go, which includes elisions, money, a label's colon and keeping two words apart.
- They check which invisible characters are left out or seen past, how names are tidied, and that emoji don't make a line look too wide.
- They check the choice of breaks: that an opening mark stays with its word, that only an overwide word is split, and that a broken number stays in one caption if it can.
- They check when a caption is full, that all of the newest word is kept back until a pause, and how fast captions catch up.
- They check each refusal's reason, that blank text is refused, and that no text or tag stops the program in the generated C or the unicode package.

`stet prove --thorough` runs the proofs. `stet test --thorough --scripts` runs the tests, which compare generated briefings with a plain model, and give the C callers damaged input and a day's backlog.
