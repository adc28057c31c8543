# Reviews

## 2027-01-09, of e342f29
I found one bug, in advice. No quiz lost a listed sentence or accepted an unlisted one, and nothing
crashed.

### Bug: with `--optional-stop`, a missing sentence can be suggested without its stop
Here the teacher left the stop off one answer, the second:

    ? Wir sehen den Hund.
    I can see the dog.
    I can see the hound
    I see the dog.
    I see the hound.
    We can see the dog.
    We can see the hound.
    We see the dog.

Run it with `--optional-stop --advise --max-lines 2 --max-width 38`.

- **The right answer** is one sentence with its stop. Both `We see the hound.` and
  `I can see the hound.` would do. The ticket and README.md say "A missing sentence is suggested once,
  with its stop", and every answer here that starts with `We` has one.
- **The program** prints `fits if you add:` and then `We see the hound`, with no stop. Once that's
  pasted, the quiz accepts `We see the hound` and marks a student wrong for `We see the hound.`

Of 559 drawn exercises that had one answer without its stop and got an addition, 15 got one without a
stop. In 3 of those, the same sentences fitted with their stops too. NOTES.md lets a suggestion end "in
none" if some answer does, but the ticket makes no such exception.

### For the owner to decide
I saw each of these. None gives a warning, and in the first five the exit code is 0.
1. **A mark that looks like an answer may not match it.** With `I see.` listed, and marked wrong with a
   direction mark after the `! `, the quiz accepts `I see.` So it does if the mark's accents are encoded
   another way, and advice suggests a sentence whose mark ends in a direction mark. Should marks be
   compared more loosely, or near misses be refused?
2. **A mark without its space is accepted as an answer,** as `!I have a automobile.` and
   `！猫を好き。` are. The ticket wants `!Gâi tsēs` to stay an answer. Is a warning wanted?
3. **A prompt can become an answer,** and its answers then count for the exercise above. That happens if
   it lacks its `?` and is right below an answer, as README.md warns. It also happens if two lists are
   joined and the first has no final line break, which gives an answer such as `Hi.? Next prompt`.
4. **A list that's cut short isn't noticed.** Half a last line becomes an accepted answer, and an empty
   list gives an empty quiz. Should an empty list, or a missing final line break, be refused?
5. **A stop stays required if a direction mark follows it,** as an editor for Hebrew or Arabic may write.
   The line looks as if it ended in a stop. Should `--optional-stop` see past that?
6. **Advice can make up an ending.** For `Très bien.` and `Très bon...`, with
   `--optional-stop --advise --max-lines 1 --max-width 22`, it suggests `Très bon..` That does fit, but
   no teacher would list it.

### What I tried
- About 3,200 drawn exercises of odd text, with and without `--optional-stop`, against my own model of
  the option. I followed every remedy, and tried one less than each limit. All were true.
- About 8,500 drawn exercises of ordinary sentences with mixed endings, looking at how suggestions end.
- 3,000 exercises made from hidden bracketed lines. All fitted in the same space, and in three more
  characters with `--optional-stop`.
- Up to 10,368 related answers, whole and with a few dropped. Giving up took 5 seconds at most, and
  advice 65. A course of 20,000 small exercises took 30 seconds with `--optional-stop`.
- Lines that resemble marks and prompts, the largest limits, an empty list, CR LF, UTF-16, the same list
  twice, and the quiz, a report and advice piped back in.
- Links to the list and the program, pipes that stall for 40 seconds, full and closed outputs, and a
  stray quiz_format.py in the working folder.

## 2027-01-09, of a274624
This second review looked where the one above didn't. The code is the same, so that one's bug is still
open. I found one more, a small one, which doesn't change what a quiz accepts.

### Bug: brackets cut a word whose apostrophe is typed as `´`
That's a common way to type one on a German or Spanish keyboard. Run this with no options:

    ? p
    I don´t go.
    I won´t go.

- **The right answer** is `I [don´t|won´t] go.`, like the one for a plain apostrophe. NOTES.md says that
  brackets "never cut a word, even at an apostrophe, a hyphen or a middle dot, or when nothing else
  fits". So with `--max-lines 1 --max-width 18`, the exercise should be reported.
- **The program** prints `I [don|won]´t go.`, and writes the exercise at those limits too.

It also cuts a word at a backtick, and gives `[Hawai|Kaua]‛i`, the Greek `[σ|μ]᾽αγαπώ`, the Finnish
`[EU|USA]:n` and the German `[Lehrer|Schüler]*innen`. It cuts a Hebrew abbreviation at its plain `"`, a
Mongolian word at its vowel separator, and a word that has a direction mark after its hyphen or apostrophe.

### For the owner to decide
I saw each of these, and none gives a warning.
1. **Raising a limit can make an exercise stop fitting, and an advised limit may not be the least.** List
   the 21 sentences of these lines in code point order:

       [I can hear a|I can hear that|We can see a|We do see the|We see a] hound.
       I [can hear the|can see a big|do hear the big|do see a|see a|see that] dog.
       I do [hear a dog|hear a hound|hear that dog|see that dog|see the big hound].
       We [can hear that big|do see that|hear the|see a big|see that big] dog.

   They're written with `--max-width 76`, reported with 77, and written with 78. At 75, the advice is 78.
   In reverse order, they fit at 77. Of 514 drawn exercises that got advice, 9 fitted at two or three less
   than the advised width, and 6 were reported at two or three more. So the largest width that's advised
   for a course may not fit all of its exercises. README.md calls the search a heuristic, but doesn't say this.
2. **Advice can suggest a listed answer with a stop after its `!`.** This is item 6 above, but with everyday
   endings. For `Yo estoy tan cansado hoy!` and `Yo estoy cansado hoy.`, with
   `--optional-stop --advise --max-lines 1 --max-width 45`, it suggests `Yo estoy tan cansado hoy!.`
3. **A prompt or a mark in quotation marks becomes an answer,** with exit code 0. A spreadsheet that saves
   CSV quotes just the lines that have a comma, such as `"? Nein, danke."` and `"! No, thank."` Unless a blank
   line is above that prompt, its answers count for the exercise before. Should such lines be refused?
4. **Some other lines that look like marks are still answers:** those that start with `﹗`, `❗`, `¡` or `!!`
   and a space, or with the wide `！`, a direction mark and a space.
5. **The wide `．` and the narrow `｡` stay required** with `--optional-stop`. The ticket names only `.` and
   `。`, but Japanese is written with these too.

README.md says that the exit code is 101 if the Python process is killed. I killed it once in each of 60
runs, and every run said so, finished with the right output and exited with 0. That does no harm.

### What I tried
- The ticket's second rule: 606 drawn exercises in English, German, Spanish and Japanese gave the same
  quiz, reports and advice as a build of b56f795, from before the option. No quiz had a needless line, or
  its lines out of order.
- Advice on 997 small exercises, turning down its suggestion up to twice. Every addition fitted, and none
  was listed or marked. It never missed a single missing combination that would have done. It found
  nothing for 13 that fitted with all of their missing combinations, which were ten at most.
- About 4,600 full sets of combinations, of up to 2,500 answers, that are too wide for one line, and 60 sets
  of unrelated words packed into four lines. All fitted at the usual limits.
- Advice on 30 to 4,000 scattered combinations, also in Japanese and Thai, and on about 15,000 related
  answers with a few odd ones. A hundred answers took 20 seconds at most, and the slowest run took 77.
- Words in many scripts, odd endings, wrong and repeated options, odd file and folder names, a closed
  input, an empty environment, and stray Python settings.
- Pausing the Python process for 70 seconds, replacing the list during a run, and a non-blocking output pipe.
