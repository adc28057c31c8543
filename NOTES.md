# Notes

## Open questions
- **How few and how short are the quiz's lines?** The spec gives no numbers. We take 4 lines of 80
  characters for each exercise, and options change both.
- **What does the quiz format look like?** The spec only says that it has bracketed choices. We
  defined it in legacy/quiz_format.py, with brackets that don't nest.
- **Should one exercise that doesn't fit hold back the others?** We say no: the others are written,
  it is reported with all of its answers, and the exit code says that the quiz is incomplete.

## Rules that must always hold
1. A student is never marked right for a sentence that I didn't list.
2. A student is never marked wrong for a sentence that I did list.
3. An exercise never has more lines, or longer ones, than the quiz allows.
4. If my answers don't fit, I'm told, and get all of them back. No exercise vanishes or is cut down.
5. Nothing is written until the old reader has expanded it and it matches my list.
