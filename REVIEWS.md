# Reviews

## 2027-01-08, at a6c0f4b

Three bugs, all in spacing or breaks. I found no lost word, overlap, overwide line, wrong label, crash or leak.

### What I tried
All of it went through the C library, from hosts/c/replay.c or callers that aren't committed.
- 164,000 briefings built from known answers, with corrections, removals, three speakers, tied times, labels on and off, widths from 6 to 42 and timings down to 0. Every caption had the right words, spaces, label, delay and reading time, and went on one line when it should.
- 350,000 short mixes of letters, marks and spaces, which lost no character. By hand, quotations, money, addresses, hashtags, Indigenous names and no-break spaces, in both languages.
- An hour of speech at each of seven speeds from 60 to 360 words a minute, where the worst delay was 10.2 s. A backlog of 260,000 words took under 2 s, and memory stayed level over 1.5 million pushes. The slowest poll took 0.1 s, at width 255.
- Pacers on several threads, empty rules, null text, and the sample feed with CR LF, twice over, and cut short at every byte.

### Bugs, worst first
The inputs are feed lines for replay. A / with a space on each side parts a caption's two lines.

**1. An opening straight quote is moved to the word before it, even another speaker's, if it's typed against an ellipsis or a sign.** With `--labels`:

    0 say 0 1 en Ready?
    100 say 100 2 en "... and then we left."

- Right: `>> Ready?` / `>> "... and then we left."`, as it is with curly quotes. A change of speaker starts a new line, and README.md and NOTES.md only have a straight quote close when it stands alone.
- Shown: `>> Ready?"...` / `>> and then we left."`
- With one speaker, it runs together what was typed apart, against rule 9. `0 say 0 1 en Type the "%" sign.` should show as typed, and shows as `Type the"%" sign.` Likewise `He said "... and` shows as `He said"... and`, `the '?' key` as `the'?' key`, and French `le signe "$" ici` as `le signe" $" ici`.

**2. The space after an opening mark is wrong if a sign or an ellipsis follows it.**

    0 say 0 1 fr Taux (%) et montant ($ US)

- Right: as typed. The rules put no space after (, and the sign has no word to be set off from.
- Shown: `Taux ( %) et montant ( $ US)`
- It also takes a right space away. `0 say 0 1 fr Il a dit « … et puis »` should show as typed, since the rules list « as spaced. It shows as `Il a dit «… et puis »`.

**3. A title with no period matches in lower case too.** This one is slight. At a line width of 14, push French `aaaa bbbb mme cccccccccc`.
- Right: `aaaa bbbb mme` / `cccccccccc`, as with any other word. The rules list Mme, and NOTES.md says that a title listed with a capital only matches as listed or all in capitals.
- Shown: `aaaa bbbb` / `mme cccccccccc`

### For the owner to decide
Each of these follows from a rule or a limit that's written down, but could mislead a viewer.
1. **An ordinary French amount is broken in two.** `Le gouvernement versera 250 000 $ aux municipalités.` shows as `Le gouvernement versera 250` / `000 $ aux municipalités.` So is an English one inside a word that's wider than a line, though a break at a dash would fit: `infrastructure—$1,` / `500,000—unfortunately`.
2. **A lone English $ moves to the next word.** `a fine of 500 $ 30 days later` shows as `a fine of 500 $30 days later`, and `the $ is weak` as `the $is weak`. The sample rules list $ as opening, but README's limits don't warn of this.
3. **A late decimal comma is left out.** French `une hausse de 3` at 0 and `,5 mètres` at 1500 show as `une hausse de 3` and then `5 mètres`. The caller is told.
4. **A sign can join another speaker's number.** Speaker 1's `80`, speaker 2's `In 2019` and speaker 1's `%` show as `80` / `In 2019%`.
5. **Closing punctuation that's typed against the next word leaves its own.** `Il a dit « faites bouillir` and `»puis il est parti sans un mot.` have a line each, so the second begins with ». A late `.Do not drink` begins a caption with its period. A mark with a zero-width joiner after it is also taken for a word.
6. **A word that's wider than a line can be split badly.** With labels on, `#SemaineDeLaSecuriteCivileAuCanada` begins with 1.5 s of just `>>` / `#`. A name pasted with no-break spaces is split between letters, as `Environnement et Ch` / `angement climatique`.
7. **The delay has no limit.** Two speakers who take turns to say `Yes.`, one every 500 ms, are 200 s behind after ten minutes, though that's only 120 words a minute.
8. **In replay, a refused `say` shifts the later ids.** Say `Stay`, a `.` that's late and is refused, `um`, `Do not` and `drink.` Then `cut 3` takes `Do not` and leaves `um drink.` The refusal is reported, and the exit code is 0.
