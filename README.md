# Bilingual Live Caption Pacer

A library for C that shapes bursts of live English and French words into timed captions of one or two lines. Your program keeps the video and the clock, and pushes the captioner's words and corrections. The library spaces and breaks them by the rules that you supply for each language, holds each caption long enough to read, and shortens that toward a minimum when it falls behind. It can also label who is speaking.

## Build it, and try it

    stet release pacer.stet --lib c -o out
    cc -O2 -iquote out hosts/c/replay.c out/libpacer.a -pthread -o out/replay
    out/replay < hosts/c/briefing.feed

That replays a sample briefing, in which one correction comes too late and is refused. Among its captions are these, with each line's speaker at the left:

    11.92 to 14.99 s, 3.52 s behind
      2| Merci. La consigne :
      2| « faites bouillir l’eau ».

Add `--labels` to show speakers' labels. The feed line `NOW name SPEAKER en|fr TEXT` names a speaker, and with no text takes the name away.

## Call it

Save this as hello.c.

```c
#include <stdio.h>
#include <string.h>
#include "canadian_rules.h"

int main(void) {
  pacer_Settings settings = pacer_default_settings();
  pacer_PacerOrProblem made = pacer_Pacer_new(&settings, &canadian_english, &canadian_french);
  if (made.kind == pacer_PacerOrProblem_failed) return 1;
  pacer_Pacer *pacer = &made.ok;

  const char *text = "Attention: «crue»";
  pacer_Word word = {
    .text = {(const uint8_t *)text, strlen(text)}, .language = pacer_Language_french, .speaker = 1};
  pacer_ReceiptOrProblem pushed = pacer_Pacer_push(pacer, &word, /* spoken */ 0, /* now */ 400);
  if (pushed.kind == pacer_ReceiptOrProblem_failed) return 1;

  for (int64_t now = 400; pacer_Pacer_has_waiting_words(pacer); now += 40) {
    pacer_CaptionOrNoneOrProblem polled = pacer_Pacer_poll(pacer, now);
    if (polled.kind == pacer_CaptionOrNoneOrProblem_failed) return 1;
    if (!polled.ok.is_some) continue;

    pacer_Caption *caption = &polled.ok.value;
    for (size_t at = 0; at < caption->lines.size; at++) {
      pacer_Text line = caption->lines.data[at].text;  // UTF-8, with no zero byte after it.
      printf("%.*s\n", (int)line.size, line.data);     // Attention : « crue »
    }
    pacer_drop_Caption(caption);
  }
  pacer_drop_Pacer(pacer);
}
```

    cc -iquote out -iquote hosts/c hello.c out/libpacer.a -pthread -o out/hello && out/hello

| Call | What it does |
|-|-|
| `pacer_Pacer_push` | Adds a word, a mark or several, with a language, a speaker and a time. Its receipt has an id. |
| `pacer_Pacer_correct`, `pacer_Pacer_remove` | Replace or take back a push, by its id, unless any of it has been released. |
| `pacer_Pacer_name_speaker` | Gives a speaker a name in one language, from a `pacer_Word`. Blank text takes that name away. |
| `pacer_Pacer_poll` | Releases the next caption if the screen is free and one is due. Call it every frame, and show what it returns from now until `end_ms`. |
| `pacer_Pacer_delay_ms` | Says how long ago the next word to be shown was spoken. Each caption has its own `delay_ms` too. |
| `pacer_describe` | Says why a call was refused. Check each result, since none of a refused push is shown. |

If a push or a correction begins with closing punctuation that has no waiting word to join, just that punctuation is left out, and the receipt says so in `is_punctuation_left_out`. Text with nothing else in it is refused, and so is a removal that would strand a mark. A sign such as %, which your rules list in `sign_marks`, is never left out. With no word to join, it begins one.

Times are milliseconds on one clock that never goes back. Use a pacer from one thread at a time. out/pacer.h describes every field, and hosts/c/canadian_rules.h has rules to start from.

| Setting | Default | Meaning |
|-|-|-|
| `line_width` | 32 | Columns in a line, up to 255, and at least 2 with labels |
| `characters_per_second` | 15 | The reading speed |
| `min_display_ms` | 1,500 | No caption is shown for less |
| `pause_ms` | 1,000 | After this long with no push or correction, all that's waiting is due |
| `max_wait_ms` | 3,000 | After this long, a word no longer waits for its caption to fill |
| `catch_up_from_ms` | 4,000 | Past this delay, a caption is shortened if the next one is due |
| `catch_up_full_ms` | 10,000 | At this delay, it's shortened to the minimum |
| `has_labels` | false | Each turn begins with its speaker's label |
| `turn_gap_ms` | 10,000 | A caption that starts this long after the last one ended begins a turn. At 0, each one does |

## One line or two

If a caption's two lines fit within the line width with a space between them, counting any label, it's shown as that one line. It takes no more words for that, and its reading time counts the new space. Two speakers still get a line each, and a caption that ends partway through a word that's wider than a line keeps its break.

## Speakers' labels

    >> Quand?
    >> Ministre : Demain.

A turn begins with the first line, at each change of speaker, and after `turn_gap_ms` of empty screen. Its label is `>>`, and then the speaker's name and a colon if they have a name. The language of the turn's first word chooses the name and spaces the colon. A speaker who is named in only one language has that name in both.

A label counts toward the line's width and the reading time. If the turn's first word doesn't fit beside it, it takes the top line alone. To colour it, use each line's `label_bytes`, which says how many bytes at the front are its label, without the space after it.

You can name a speaker at any time. Labels follow names, corrections and removals until their caption is released. A name is shown as typed, once it's composed, its invisible characters are left out and its white space is tidied. It's refused with `name_too_wide` unless its label fits on a line in both languages, so the sample rules and 32 columns allow 27 letters.

## Limits

- A lone " always closes, so `He said " hello "` shows as `He said" hello"`. To open a quotation, type it against its word. The same goes for a lone '.
- After a space or at the front of a push, a straight quote also opens if it's typed against a sign or an ellipsis, or comes again before the next space, as in `"%`, `"...` and `'?'`. So a closing one has to be pushed with its word if an ellipsis follows it: `"no` and then `"...` show as `"no "...`. Before other closing marks it closes, so `the "? key"` shows as `the"? key"`.
- Closing punctuation that's typed against the next word closes the word before, so `(at noon )or` shows as `(at noon) or`. But periods, an ellipsis, an apostrophe, a sign and a mark that also opens may begin a word. So `.ca` is a word, and so is a mistyped `.Do`, which can begin a line.
- A closing mark still closes with an invisible selector or joiner after it, such as U+FE0F. But one with an accent is an ordinary character, and so is an opening mark with either.
- In French, an apostrophe joins the next word if it follows one of the rules' `eliding_words`. A quotation that ends in one of those looks the same, so `‘vitamine C’ et` shows as `‘vitamine C’et`. Quote it with « » or “ ”.
- An opening mark is on the line where its word starts, even in `déclaré« Faites`, which is spaced as typed. It can still end a line if no word of its speaker's is waiting, or if no line can hold it along with the word's first letter and that letter's closing marks. A straight quote inside a word, as in `said—"go`, may end a line if the word is split.
- A currency sign never joins a next word that was typed or pushed apart from it, since the text can't say whose sign it is. So English `$ 5` shows as typed, and a line may end on either side of that $. Push `$5` whole.
- A typed `>>` is an ordinary word. It begins no turn, and doesn't count in `label_bytes`.
- A number such as 3,5 must be pushed whole. Pushed as `3` and then `,5`, it shows as `3, 5`.
- A word that begins with exactly three digits continues the same speaker's word before it, if that ends in a digit. So `250 000 $` is kept on one line, and so is `2019 300`. It's still broken at a space if no other break between words is left, which happens if:
  - the number is wider than a line
  - it begins a turn, and only its front fits beside the label
  - its front was released before the rest was pushed
  - it's all that's waiting, and has waited `max_wait_ms` with no pause, since the newest word is kept back

## What's proved

Lines:
- A caption has one or two lines, and none is wider than the line width, counting its label.
- One speaker's caption is on one line if it fits there, unless it ends partway through a word.
- Putting a caption on one line keeps the same words, and turns a break between two of them into one space. It's never done to a caption that ends partway through a word.
- The words of a line have one speaker. A closing mark goes with the waiting word before it, even if that's another speaker's.
- No line or caption ends between a waiting number's thousands if the caption's top line could end at another break between words. That break has to fit beside any label, and to keep the newest word back until a pause. Nor does a bottom line end there if it has such a break of its own.
- Labels apart, a mark that your rules list as closing can only begin a line in these three cases. A mark that its own language doesn't list follows the other's rules.
  - It's a period, an ellipsis, an apostrophe, a listed sign or a currency sign, and is typed against the front of a word, as in `.5`, but also `.Do`. This excludes a mark that your rules say ends a clause.
  - It's also listed as opening, and begins a word or a quotation, as in `"yes"` or `"%"`.
  - It's a sign that was typed with no waiting word to join.

Times:
- A caption never starts before the last one ends.
- Its delay is measured from the time that you gave its first word.
- It's shown for at least the minimum. It gets its full time at the reading speed, labels included, unless its delay is past `catch_up_from_ms`.
- Past `catch_up_full_ms` it gets just the minimum, if a pause or `max_wait_ms` has already made more text due when it starts.
- Once the captioner has paused, each poll of a free screen releases some of the waiting text. So does a poll after the first word has waited `max_wait_ms`, if a space and another word follow it. One speaker's text that fits on one line is never released before a pause or `max_wait_ms`.

Words:
- No word is dropped. An accepted push adds all of your text after what's waiting, in Unicode's composed form, apart from white space and invisible characters.
- The one exception is closing punctuation at the front of the text when no word is waiting. The receipt always says if any was left out, and a mark that your rules list as a sign is always kept.
- Text only stops waiting when it's corrected, removed or shown. Captions show it once, and in order.
- Ids count up from 1, and none is given twice.
- A correction puts your new text in the old one's place, and treats punctuation at its front as a push does. It keeps its id, its spoken time and how long it has waited. A removal leaves none of the push.
- Neither changes another push's text, apart from the space after a joining mark. Both are refused once any of the push has been released.

Labels:
- With labels on, each line that begins a turn has a label, and no other line does. With labels off, none does. All the rules above hold either way.
- A label is whole, and is exactly its line's first `label_bytes`. It has the name that the line's speaker has at that poll, chosen by the first word's language.
- It's followed by a space and the turn's whole first word if that fits. Otherwise it's alone on the top line, and the word begins the bottom one.
- Naming sets or takes away that one name, and changes nothing else. No other call changes a name.

Refusals and errors:
- A refused call changes nothing.
- A bad language tag is always refused. So is text that isn't UTF-8, or has a control character other than white space.
- Apart from those, a call is only refused for:
  - a setting or a time that's out of range or out of order
  - an id that's released or isn't waiting
  - text that's blank, or is all closing punctuation with no word to join
  - a removal that would strand a mark
  - a letter that with its marks is wider than a line
  - a name whose label would be wider than a line in either language
- No index or sum in this library's code goes out of range, short of 2^56 pushes.

Where spaces go is only tested, and it decides where a word ends. So in these rules a word is what the library takes for one, which isn't always what you typed as one: `the ( key` shows as `the (key`. Likewise, a mark is what the library takes for one, and it's only tested that it sees past an invisible selector or joiner.

The proofs are about the Stet source, and calls that return. They take Unicode's composed form, column widths, kinds of character and grapheme boundaries from Stet's unicode package.

out/pacer.h lists the claims behind these. It puts the two `every method` claims on `pacer_Pacer` under "not proved", as it does any claim of that form, though the release proves them. They say that no call changes the settings, and that only a poll moves the end of the caption on screen. Each call repeats them as `keeps_settings` and `releases_nothing`, and there the header lists them as proved. A header from `stet build`, which proves nothing, lists every claim as not proved.

## What's only tested

- Where spaces go, which includes keeping two words apart and joining just a listed elision such as l’ to the next. So is the spacing of money, and that no currency sign joins a word that was typed apart from it.
- That an opening mark, or a straight quote that opens, stays with its word.
- That a number that has to be broken is kept in one caption if it can be.
- The space before a label's colon, and how a name is composed and tidied, which includes what counts as blank.
- Which invisible characters are left out, and that a line with emoji is no wider than the sum of its characters, which is what the proof limits.
- That a word is only split if it's wider than a line, and the choice among allowed breaks.
- Just when a caption counts as full, and so is due at once. Also that all of the newest word is kept back until a pause if it fits on a line, since the proof only says that some text is.
- The exact display time while catching up, and that catching up keeps pace with a fast speaker.
- Which reason a refusal gives, and that blank text is refused.
- That no text or tag stops the program in the generated C or the unicode package.

Generated briefings are checked against a plain model, which says when each caption is due and how long it stays. They run at generated timings as well as the defaults, with labels and without, by the rules in hosts/c/canadian_rules.h. test/hosts.sh runs the C callers, with a day's backlog, 250,000 named speakers, drawn bytes and tags, and damaged feed lines among the inputs, and test/header.sh checks what pacer.h lists as proved.

## What's checked at run time

The generated C checks its arguments. Rules that aren't UTF-8 abort the program, as do an impossible size, a word that overlaps the pacer in memory, and running out of memory. It would also abort if the unicode package found no grapheme in text that isn't empty. Damaged text or a bad language tag in a push, a correction or a name is only refused.
