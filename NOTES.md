# Notes

## Open questions
- **How few and how short are the quiz's lines?** The spec gives no numbers. We take 4 lines of 80
  characters for each exercise, and options change both.
- **What does the quiz format look like?** The spec only says that it has bracketed choices. We
  defined it in legacy/quiz_format.py, with brackets that don't nest.
- **Should one exercise that doesn't fit hold back the others?** We say no: the others are written,
  it is reported with all of its answers, and the exit code says that the quiz is incomplete.
- **Should a list have to mark where each exercise ends?** Right below an answer, a prompt whose `?`
  is missing reads as one more answer, and so do its sentences. So does one that's joined to a line
  with no break between: `Yes? Nein`. Both look just like real answers, so we accept them. A mark in
  front of every answer would catch the first, at the cost of more typing.
- **May brackets cut a word when nothing else fits?** We say no, since the spec speaks of phrases and
  words. So `Katze` and `Katzen` are reported for one line of 10 characters, though `Katze[n|]` fits.
- **Should a report spell out control characters?** We say no, so that it can be pasted back into the
  list. But a terminal acts on them, which matters if lists come from strangers.

## Rules that must always hold
1. A student is never marked right for a sentence that I didn't list.
2. A student is never marked wrong for a sentence that I did list.
3. An exercise never has more lines, or longer ones, than the quiz allows.
4. If my answers don't fit, I'm told, and get all of them back. No exercise vanishes or is cut down.
5. Nothing is written until the old reader has expanded it and it matches my list.

## Other rules
- A list is UTF-8. CR LF, and the spaces and byte-order marks around any line, are ignored, so lists
  can be joined end to end. A byte-order mark inside a line is refused, and so is any other kind of
  line break there: a carriage return, a page break, or a word processor's soft one.
- Otherwise sentences are compared exactly: case, punctuation, inner spaces and the way an accent is
  encoded all count. A repeated sentence counts once.
- Any line that starts with `?` is a prompt, so an answer can't start with one. A line that starts
  with another question mark, such as `？` or `؟`, is refused. An answer may start with `¿`.
- A blank line ends an exercise, so that a prompt that lacks its `?` is refused and doesn't become
  an answer. An empty prompt and an exercise with no answers are refused too.
- A line that would be a prompt or blank but for an invisible character, such as a direction mark or
  a control character, is refused. Anywhere else, such a character is part of the text.
- Exercises keep their order, and two with the same prompt stay separate.
- Brackets, bars and backslashes in a list are ordinary text, and are escaped in the quiz.
- A line's width is its Unicode code points, with brackets and escapes. Prompts have no limit.
- Brackets never cut a word, even at an apostrophe, a hyphen or a middle dot. They may cut a number
  at its comma or point. In scripts without spaces, such as Japanese or Thai, they may stand between
  any two characters.
- Among the fits that it finds, the writer takes the one with the fewest characters.
- Lines may accept some of the same sentences. They and their choices come in the order in which the
  list first uses them, except that an empty choice comes last.
- The same list and options always give the same quiz.
- A report has my own characters, with nothing escaped, just as the quiz does. That includes
  direction marks and control characters, which a terminal may act on.
- If a report can't be written, the rest of the quiz still is, and the exit code is 3.
- A run that loses no output ends with a line on standard error that counts the exercises written,
  unless the list or an option was refused.
