# Notes

## Open questions
- **Is `" ? No, thanks."`, with a space after its quotation mark, a quoted prompt?** We say no, since a
  space isn't an invisible character, and any other quoted line is an answer. The same goes for `"!`
  with a direction mark before its space. Should these be refused too?

## Rules that must always hold
1. A student is never marked right for a sentence that I didn't list.
2. A student is never marked wrong for a sentence that I did list.
3. An exercise never has more lines, or longer ones, than the quiz allows.
4. If my answers don't fit, I'm told, and get all of them back. No exercise vanishes or is cut down.
5. Nothing is written until the old reader has expanded it and it matches my list.
6. Advice is true: if I follow any one remedy and run again, that exercise is written.
7. A sentence that I marked wrong is never suggested or accepted, whatever its direction marks or the
   encoding of its accents.
8. A suggestion never reaches a quiz until I list it myself.
9. With `--optional-stop`, the final full stop is all that a student may leave out. An answer without
   its stop then counts as listed, in all of these rules.
10. Without that option, a list that isn't refused gives the same quiz and advice as before there was
    one. The other rules here come first, including those on words, marks and quoted lines.
11. With `--optional-stop`, where an answer has an optional stop, no suggestion lacks an ending or has
    one that I didn't use.
12. Brackets never cut a word, even when nothing else fits.

## Other rules
- A list is UTF-8. CR LF, and the spaces and byte-order marks around any line, are ignored, so lists
  can be joined end to end. A byte-order mark inside a line is refused, and so is any other kind of
  line break there: a carriage return, a page break, or a word processor's soft one.
- Otherwise answers are compared with each other exactly: case, punctuation, inner spaces and the way
  an accent is encoded all count. A repeated sentence counts once.
- Any line that starts with `?` is a prompt, so an answer can't start with one. A line that starts
  with another question mark, such as `？` or `؟`, is refused. An answer may start with `¿`.
- A blank line ends an exercise, so that a prompt that lacks its `?` is refused and doesn't become
  an answer. An empty prompt and an exercise with no answers are refused too.
- A line that would be a prompt, a mark or blank but for an invisible character at its start, such as
  a direction mark or a control character, is refused. Anywhere else, such a character is part of
  the text, except as the next rule says.
- A line that starts with `!` and then an invisible character or any space but the plain one is
  refused. So is one that starts with the wide `！` and then any space. An invisible character in
  front of either makes no difference.
- A mark's sentence is trimmed as answers are, and is wrong for that exercise alone. A `!` with
  nothing after it is an answer.
- To a mark, any two encodings that Unicode calls canonically equivalent are the same. Besides accents,
  that covers a Korean syllable and its separate letters, and a few twins, such as the ohm sign and `Ω`.
- A mark outside any exercise is refused, and so is an exercise that has only marks. So is one that
  has a sentence both listed and marked, at the first line that contradicts an earlier one.
- With `--optional-stop`, an answer that ends in one `.` or `。` counts as listed again right below
  itself, without that stop and any kind of space before it. If I typed that form too, it stays where
  I put it. An answer that's only a stop stays as it is, and so does one with anything after its stop,
  even a quotation mark or an invisible character.
- Exercises keep their order, and two with the same prompt stay separate.
- Brackets, bars and backslashes in a list are ordinary text, and are escaped in the quiz.
- A line's width is its Unicode code points, with brackets and escapes. Prompts have no limit.
- Brackets don't nest. They may stand between a word and an invisible character that's just outside it.
  Digits count as part of a word, so an invisible character between two of them holds as well.
- Among the fits that it finds, the writer takes the one with the fewest characters.
- Lines may accept some of the same sentences. They and their choices come in the order in which the
  list first uses them, except that an empty choice comes last.
- The same list and options always give the same quiz, and the same advice.
- Reports and advice have my own characters, with nothing escaped, just as the quiz does. That includes
  direction marks and control characters, which a terminal may act on.
- A report has just the lines that I typed, with the marks below the answers, in their order.
- If a report can't be written, the rest of the quiz still is, and the exit code is 3.
- A run that loses no output ends with a line on standard error that counts the exercises written,
  unless the list or an option was refused. If any was reported, that line mentions `--advise`. With
  `--advise`, it counts the exercises that fit. Both of its numbers have commas, as in `1,200`.
- Advice has a block for each exercise that would be reported, in the list's order. At one less than
  a limit that it names, the exercise is reported. A limit that can't help is left out.
- Advice suggests as few sentences as it can find, and ten at most, in code point order. Without any
  one of them, the exercise is still reported. Among equally few, it prefers those that give the
  shortest lines.
- A suggestion isn't already listed, and has only words from that exercise's answers. In a script
  without spaces, each character counts as a word. Once it's pasted, it reads as that same answer, so
  it never looks like a prompt or a mark, or has a space at either end.
- With `--optional-stop`, advice is for a run with that option. A sentence is suggested once, with its
  stop, and counts once toward the ten. A mark turns it down whether or not the mark has the stop.
- An ending is made of punctuation and symbols, so invisible characters don't count in it. An apostrophe
  or a hyphen that touches the last word, as in `un po'`, is part of that word. Only the answers that I
  typed give endings: `He said "no".` gives `".` and not `"`.
