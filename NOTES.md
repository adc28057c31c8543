# Notes

## Rules that must always hold
1. A student is marked right for each sentence that I listed, and never for any other.
2. An exercise never has more lines, or longer ones, than the quiz allows.
3. If my answers don't fit, I'm told, and get all of them back. No exercise vanishes or is cut down.
4. Nothing is written until the old reader has expanded it and it matches my list.
5. Brackets never cut a word, even when nothing else fits.
6. A sentence that I marked wrong is never suggested or accepted, whatever its direction marks or the
   encoding of its accents.
7. Advice is true: if I follow any one remedy and run again, that exercise is written.
8. A suggestion never reaches a quiz until I list it myself.
9. With `--optional-stop`, the final full stop is all that a student may leave out. An answer without
   its stop then counts as listed, in all of these rules.
10. With `--optional-stop`, where an answer has an optional stop, no suggestion lacks an ending or has
    one that I didn't use.

## Other rules
These are the ones that neither SPEC.md nor README.md gives.

### Reading a list
- CR LF, and the spaces and byte-order marks around any line or around a mark's sentence, are ignored,
  so lists can be joined end to end. A byte-order mark inside a line is refused, and so is any other
  kind of line break there: a carriage return, a page break, or a word processor's soft one.
- Any line that starts with `?` is a prompt, so an answer can't start with one. A line that starts
  with another question mark, such as `？` or `؟`, is refused. An answer may start with `¿`.
- A blank line ends an exercise. An answer or a mark outside any exercise is refused, and so are an
  empty prompt and an exercise with no answers, even if it has marks.
- A line that would be a prompt, a mark or blank but for an invisible character at its start, such as
  a direction mark or a control character, is refused, unless it's a mark whose sentence is invisible
  too. A line that only looks like a prompt or a mark is refused with or without such a start. In any
  line that isn't refused, an invisible character is part of the text.
- `" ? No, thanks."`, with a space after its quotation mark, is an answer. So is a line that starts with
  `"!` and has a direction mark before its space, and so is a `!` with nothing after it.
- A repeated answer counts once. Two exercises with the same prompt stay separate.
- To a mark, any two encodings that Unicode calls canonically equivalent are the same. Besides accents,
  that covers a Korean syllable and its separate letters, and a few twins, such as the ohm sign and `Ω`.
- If a sentence is both listed and marked, the refusal names the first line that contradicts an
  earlier one.
- With `--optional-stop`, any kind of space before the stop goes with it. Even a quotation mark or an
  invisible character after the stop keeps it from being optional.

### Writing a quiz
- Brackets don't nest. They may stand between a word and an invisible character that's just outside it.
  Digits count as part of a word, so an invisible character between two of them holds as well.
- The soft hyphen, the word joiner and the Japanese `ー` stay with a word that they touch. So `ーー` and
  `Tー` are never cut.
- Among the fits that it finds, the writer takes the one with the fewest characters. Its lines may
  accept some of the same sentences.
- Lines and their choices come in the order in which the list first uses them, except that an empty
  choice comes last. An answer without its optional stop counts as listed right below the answer, unless
  I typed that form too. It then stays where I put it.

### Giving advice
- Advice leaves out a limit that can't help.
- It suggests as few sentences as it can find, in code point order. Among equally few, it prefers those
  that give the shortest lines. A sentence with an optional stop counts once toward the ten.
- A suggestion has only words from that exercise's answers. In a script without spaces, each character
  counts as a word. It never looks like a prompt or a mark, or has a space at either end.
- An ending is made of punctuation and symbols, so invisible characters don't count in it. An apostrophe
  or a hyphen that touches the last word, as in `un po'`, is part of that word. Only the answers that I
  typed give endings: `He said "no".` gives `".` and not `"`.

### What a run prints
- The same list and options always give the same quiz, and the same advice.
- Reports and advice have my own characters, with nothing escaped. That includes direction marks and
  control characters, which a terminal may act on.
- If a report can't be written, the rest of the quiz still is.
- A run that loses no output ends with a line on standard error that counts the exercises written,
  unless the list or an option was refused. If any was reported, that line mentions `--advise`. With
  `--advise`, it counts the exercises that fit. Both of its numbers have commas, as in `1,200`.
