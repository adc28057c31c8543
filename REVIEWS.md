# Reviews

## 2027-01-09, of e342f29
I found one bug, in advice. No quiz lost a listed sentence or accepted an unlisted one, and nothing
crashed.

### Bug: with `--optional-stop`, a missing sentence can be suggested without its stop
Here the teacher left the stop off one answer, the second:

    ? Wir sehen den Hund.
    I can see the dog.
    I can see the hound
    I see the dog.
    I see the hound.
    We can see the dog.
    We can see the hound.
    We see the dog.

Run it with `--optional-stop --advise --max-lines 2 --max-width 38`.

- **The right answer** is one sentence with its stop. Both `We see the hound.` and
  `I can see the hound.` would do. The ticket and README.md say "A missing sentence is suggested once,
  with its stop", and every answer here that starts with `We` has one.
- **The program** prints `fits if you add:` and then `We see the hound`, with no stop. Once that's
  pasted, the quiz accepts `We see the hound` and marks a student wrong for `We see the hound.`

Of 559 drawn exercises that had one answer without its stop and got an addition, 15 got one without a
stop. In 3 of those, the same sentences fitted with their stops too. NOTES.md lets a suggestion end "in
none" if some answer does, but the ticket makes no such exception.

### For the owner to decide
I saw each of these. None gives a warning, and in the first five the exit code is 0.
1. **A mark that looks like an answer may not match it.** With `I see.` listed, and marked wrong with a
   direction mark after the `! `, the quiz accepts `I see.` So it does if the mark's accents are encoded
   another way, and advice suggests a sentence whose mark ends in a direction mark. Should marks be
   compared more loosely, or near misses be refused?
2. **A mark without its space is accepted as an answer,** as `!I have a automobile.` and
   `！猫を好き。` are. The ticket wants `!Gâi tsēs` to stay an answer. Is a warning wanted?
3. **A prompt can become an answer,** and its answers then count for the exercise above. That happens if
   it lacks its `?` and is right below an answer, as README.md warns. It also happens if two lists are
   joined and the first has no final line break, which gives an answer such as `Hi.? Next prompt`.
4. **A list that's cut short isn't noticed.** Half a last line becomes an accepted answer, and an empty
   list gives an empty quiz. Should an empty list, or a missing final line break, be refused?
5. **A stop stays required if a direction mark follows it,** as an editor for Hebrew or Arabic may write.
   The line looks as if it ended in a stop. Should `--optional-stop` see past that?
6. **Advice can make up an ending.** For `Très bien.` and `Très bon...`, with
   `--optional-stop --advise --max-lines 1 --max-width 22`, it suggests `Très bon..` That does fit, but
   no teacher would list it.

### What I tried
- About 3,200 drawn exercises of odd text, with and without `--optional-stop`, against my own model of
  the option. I followed every remedy, and tried one less than each limit. All were true.
- About 8,500 drawn exercises of ordinary sentences with mixed endings, looking at how suggestions end.
- 3,000 exercises made from hidden bracketed lines. All fitted in the same space, and in three more
  characters with `--optional-stop`.
- Up to 10,368 related answers, whole and with a few dropped. Giving up took 5 seconds at most, and
  advice 65. A course of 20,000 small exercises took 30 seconds with `--optional-stop`.
- Lines that resemble marks and prompts, the largest limits, an empty list, CR LF, UTF-16, the same list
  twice, and the quiz, a report and advice piped back in.
- Links to the list and the program, pipes that stall for 40 seconds, full and closed outputs, and a
  stray quiz_format.py in the working folder.
