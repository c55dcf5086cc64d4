# Reviews

## 2027-01-08, at a6c0f4b

Three bugs, all in spacing or breaks. I found no lost word, overlap, overwide line, wrong label, crash or leak.

### What I tried
All of it went through the C library, from hosts/c/replay.c or callers that aren't committed.
- 164,000 briefings built from known answers, with corrections, removals, three speakers, tied times, labels on and off, widths from 6 to 42 and timings down to 0. Every caption had the right words, spaces, label, delay and reading time, and went on one line when it should.
- 350,000 short mixes of letters, marks and spaces, which lost no character. By hand, quotations, money, addresses, hashtags, Indigenous names and no-break spaces, in both languages.
- An hour of speech at each of seven speeds from 60 to 360 words a minute, where the worst delay was 10.2 s. A backlog of 260,000 words took under 2 s, and memory stayed level over 1.5 million pushes. The slowest poll took 0.1 s, at width 255.
- Pacers on several threads, empty rules, null text, and the sample feed with CR LF, twice over, and cut short at every byte.

### Bugs, worst first
The inputs are feed lines for replay. A / with a space on each side parts a caption's two lines.

**1. An opening straight quote is moved to the word before it, even another speaker's, if it's typed against an ellipsis or a sign.** With `--labels`:

    0 say 0 1 en Ready?
    100 say 100 2 en "... and then we left."

- Right: `>> Ready?` / `>> "... and then we left."`, as it is with curly quotes. A change of speaker starts a new line, and README.md and NOTES.md only have a straight quote close when it stands alone.
- Shown: `>> Ready?"...` / `>> and then we left."`
- With one speaker, it runs together what was typed apart, against rule 9. `0 say 0 1 en Type the "%" sign.` should show as typed, and shows as `Type the"%" sign.` Likewise `He said "... and` shows as `He said"... and`, `the '?' key` as `the'?' key`, and French `le signe "$" ici` as `le signe" $" ici`.

**2. The space after an opening mark is wrong if a sign or an ellipsis follows it.**

    0 say 0 1 fr Taux (%) et montant ($ US)

- Right: as typed. The rules put no space after (, and the sign has no word to be set off from.
- Shown: `Taux ( %) et montant ( $ US)`
- It also takes a right space away. `0 say 0 1 fr Il a dit « … et puis »` should show as typed, since the rules list « as spaced. It shows as `Il a dit «… et puis »`.

**3. A title with no period matches in lower case too.** This one is slight. At a line width of 14, push French `aaaa bbbb mme cccccccccc`.
- Right: `aaaa bbbb mme` / `cccccccccc`, as with any other word. The rules list Mme, and NOTES.md says that a title listed with a capital only matches as listed or all in capitals.
- Shown: `aaaa bbbb` / `mme cccccccccc`

### For the owner to decide
Each of these follows from a rule or a limit that's written down, but could mislead a viewer.
1. **An ordinary French amount is broken in two.** `Le gouvernement versera 250 000 $ aux municipalités.` shows as `Le gouvernement versera 250` / `000 $ aux municipalités.` So is an English one inside a word that's wider than a line, though a break at a dash would fit: `infrastructure—$1,` / `500,000—unfortunately`.
2. **A lone English $ moves to the next word.** `a fine of 500 $ 30 days later` shows as `a fine of 500 $30 days later`, and `the $ is weak` as `the $is weak`. The sample rules list $ as opening, but README's limits don't warn of this.
3. **A late decimal comma is left out.** French `une hausse de 3` at 0 and `,5 mètres` at 1500 show as `une hausse de 3` and then `5 mètres`. The caller is told.
4. **A sign can join another speaker's number.** Speaker 1's `80`, speaker 2's `In 2019` and speaker 1's `%` show as `80` / `In 2019%`.
5. **Closing punctuation that's typed against the next word leaves its own.** `Il a dit « faites bouillir` and `»puis il est parti sans un mot.` have a line each, so the second begins with ». A late `.Do not drink` begins a caption with its period. A mark with a zero-width joiner after it is also taken for a word.
6. **A word that's wider than a line can be split badly.** With labels on, `#SemaineDeLaSecuriteCivileAuCanada` begins with 1.5 s of just `>>` / `#`. A name pasted with no-break spaces is split between letters, as `Environnement et Ch` / `angement climatique`.
7. **The delay has no limit.** Two speakers who take turns to say `Yes.`, one every 500 ms, are 200 s behind after ten minutes, though that's only 120 words a minute.
8. **In replay, a refused `say` shifts the later ids.** Say `Stay`, a `.` that's late and is refused, `um`, `Do not` and `drink.` Then `cut 3` takes `Do not` and leaves `um drink.` The refusal is reported, and the exit code is 0.

## 2027-01-08, at 93f5bfd

A second review of the same code, so the findings above still stand. It adds four bugs, three in breaks and one in a refusal's reason. I found no lost word, crash or leak.

### What I tried
All of it went through the released C library, from hosts/c/replay.c or callers that aren't committed.
- The choice of breaks in ordinary prose of both languages, pushed whole and a word at a time at three speeds. Also 5,000 sentences with just the last word changed.
- 100,000 feeds, most with drawn lists of marks in place of the sample rules. After corrections and removals, each gave the same captions as its final text pushed afresh, with the clock starting as late as 2^59. Another 100,000 texts showed the same whether pushed whole or in pieces. Pushed back in, 26 came out spaced differently, each where a closing mark followed an opening one, as in bug 2 above.
- Every Unicode character inside a word, against Python's NFC and the C library's widths. Only 21 rare signs, such as Arabic number marks, are wider there.
- 40 minutes of unevenly timed speech at each of ten settings, with the captioner 0, 3 and 12 s behind.
- Runs of 80,000 marks, accents or elisions, which took 2.2 s at worst. A correction at the front of an 80,000-word backlog took 3 ms.
- Freeing the rules and text straight after each call. From C++ under valgrind, with a 96 KB stack: moving the pacer, keeping captions after it's dropped, and pushing captions back in as words and names.

### Bugs, worst first
The inputs are feed lines for replay. A / with a space on each side parts a caption's two lines.

**1. A title after a dash is taken for the end of a sentence, and is parted from its name.**

    0 say 0 1 en We have asked our chief public health officer—Dr. Tam—to lead the federal response.

- Right: `We have asked our chief public` / `health officer—Dr. Tam—to lead`, and then `the federal response.` That's how it breaks with `Ann` for `Dr.`, or with a space for the first dash. The rules list Dr. in `keep_with_next`, and NOTES.md says that breaks avoid following such a word.
- Shown: `We have asked our chief` / `public health officer—Dr.`, and 3.2 s later `Tam—to lead` / `the federal response.`

**2. A sentence's last word is stranded if it begins with an opening mark,** as an English dollar amount does.

    0 say 0 1 en Every household that was told to leave last week will receive $500.

- Right: the second caption is `receive $500.`, as it's `receive 5000.` for a word of the same width. NOTES.md says that breaks avoid stranding a sentence's last word, and that an opening mark is part of the word after it.
- Shown: `Every household that was told` / `to leave last week will receive`, and 4 s later `$500.` alone.
- Of 5,000 drawn sentences, 284 left `$500.` alone in a caption, and 395 left `“safe”.` With `5000.` or `unsafe.`, one did.

**3. An opening « can end a line if no plain space was typed before it.** Here ~ stands for U+00A0, the no-break space.

    0 say 0 1 fr Le ministre a déclaré~:~« Faites bouillir toute l’eau. »

- Right: the « is on the same line as `Faites`, as it is with plain spaces. README.md says that an opening mark stays with its word, and NOTES.md that it's part of the word after it.
- Shown: `Le ministre a déclaré : «` / `Faites bouillir toute l’eau. »`
- A missed space does the same. `Le premier ministre a déclaré« Faites bouillir toute l’eau. »` is broken after `déclaré«`.

**4. A word that was removed is later said to have been released.** This one is slight.

    0 say 0 1 en Stay
    100 say 100 1 en um
    200 cut 2
    300 say 300 1 en home.
    400 cut 2
    2000 cut 2

- Right: both repeats are refused with `unknown_id`, since `um` was never shown.
- Given: the one at 2000 is refused with `already_released`, "the word has already been released". That tells the captioner that a word they took back went on air.

### For the owner to decide
Each of these follows from a rule or a limit that's written down, but could mislead a viewer.
1. **A wrong word can't be taken back if it's the first one waiting and a mark follows it.** Push `No`, `,` and `it is safe.`, and remove `No` at once. That's refused for the comma's sake, and `No, it is safe.` goes on air, unless the caller knows to remove the comma first.
2. **Text that hasn't been shown can't always be corrected.** Push `Crews have worked all night and the river is now falling. For help, call 811.` whole at 0. A correction to 911 at 500 is refused, though `For help, call 811.` isn't shown until 3760.
3. **Reusing a speaker's number, as for a floor microphone, gives words to the wrong person.** Speaker 2 is named CBC and says `Is it safe?` at 0, and is named CTV and says `Will you resign?` at 3000. The second question has no label, so it reads as CBC's. Renamed at 500 instead, the first shows as `>> CTV: Is it safe?`
4. **A late ? turns a question into a statement.** `The water is safe` at 0 and `?` at 1100 show as `The water is safe`. The caller is told.
5. **One time that's too far ahead loses all speech until then.** After a push whose `now_ms` is 50000 in place of 500, `Do not drink` at 1000 and `the water.` at 1500 are refused. Only a new pacer resets the clock. Replay reports each refusal, and exits with 0.
6. **An unlisted abbreviation attracts a break, and a listed one never ends a sentence.** `The ferry will be closed to all traffic until Jan. 15 at the very earliest.` ends a caption at `until Jan.`, though `15` would fit. `U.S.` and `a.m.` do the same. And `Go to 40 Main St. It opens at noon today.` is broken after `It opens`.
7. **A caption can be cut short and then followed by an empty screen,** since a new push restarts the pause that made the next one due. With speech 10 s before each push, push `Hello.` at 10000, `Do not drink the tap water until we tell you that it is safe. Boil` at 11480, and `it.` at 13600. The warning gets 1.5 s of its 4, and then nothing shows for 460 ms. With `max_wait_ms` at 20,000, such gaps reached 3.9 s in ordinary speech.
8. **A last letter can count as an elision.** French `‘élu(e)s’ et` shows as `‘élu(e)s’et`, and `‘10 m/s’ ici` as `‘10 m/s’ici`. README's limits only show this for a whole word.
9. **A house style can't set off a run of marks as one.** With ? and ! added to the French `spaced_marks`, `Quoi ?!` shows as `Quoi ? !`
