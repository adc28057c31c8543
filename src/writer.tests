// These tests write exercises and read them back with the real Python module.
import random
import ./old_quiz { OldQuiz }
import ./samples { expansions }
import ./words { Symbol }

const usual = Limits { max_lines: 4, max_width: 80 }

// The answer lines for `answers`, which have to read back as the old writer's do.
fn folded(answers: [Text], limits: Limits = usual) -> List<Text> {
  exercise = Exercise { prompt: "p", answers }
  lines = write(exercise, limits).lines()[1..].map(line => "{line}")
  expect lines.size <= limits.max_lines and lines.all(line => line.char_count() <= limits.max_width)
  expect expansions(lines).sorted() == OldQuiz.read(OldQuiz.write([exercise]))[0].answers.sorted()
  lines
}

test "shared phrases and optional words are folded" {
  line = "[Today |]I [see|can hear] the dog."
  expect folded(expansions([line])) == [line]
}

test "an optional word takes the space after it, where there is one" {
  line = each("I [can |]see the [big |][old |]dog.", "I like tea[ a lot|].")
  expect folded(expansions([line])) == [line]
}

test "choices come in the order of the list, even if it's not a tidy one" {
  answers = expansions(["I see the dog\nYou see the fox\nYou see the cat\nWe see the cat"])
    + expansions(["We see the dog\nYou see the dog\nI see the fox\nI see the cat\nWe see the fox"])
  expect folded(answers) == ["[I|You|We] see the [dog|fox|cat]"]
}

test "an article stays with its noun" {
  expect folded(["Ich sehe den Hund.", "Ich sehe die Katze.", "Ich sehe das Pferd."])
    == ["Ich sehe [den Hund|die Katze|das Pferd]."]
}

test "choices that depend on each other from a distance stay together" {
  expect folded(["He brushes his teeth.", "She brushes her teeth."])
    == ["[He brushes his|She brushes her] teeth."]
}

test "one missing combination keeps the choices from being separated" {
  expect folded(["I see a dog.", "I see a cat.", "I see the dog."])
    == ["I see [a dog|a cat|the dog]."]
}

test "unrelated answers share a line only when they must" {
  expect folded(["Hello", "Hi"]) == ["Hello", "Hi"]
  expect folded(["Hello", "Hi"], Limits { max_lines: 1, max_width: 10 }) == ["[Hello|Hi]"]
}

test "repeated answers count once, and case and spaces matter" {
  expect folded(["Yes", "Yes", "Yes", "Yes", "Yes"]) == ["Yes"]
  _ = folded(["a b", "a  b", "A b", "a\tb"], Limits { max_lines: 1, max_width: 80 })
}

test "two choices that are sound apart don't meet inside a word" {
  line = each("The code is [1|a]:[2|b] now.", "I will go any[,|][ |]way.")
  expect folded(expansions([line]), Limits { max_lines: 1, max_width: 80 }) != [line]
}

test "brackets in a sentence are escaped" {
  expect folded([`Type [a] or | now`, `Type [a] or \ now`]) == [`Type \[a\] or [\||\\] now`]
}

test "a long list of choices is spread over the lines" {
  answers = expansions(["a [cat|dog|owl|hen|fox|pig|cow|ant]"])
  expect folded(answers, Limits { max_lines: 2, max_width: 19 }).size == 2
  expect write(
    Exercise { prompt: "p", answers },
    Limits { max_lines: 2, max_width: 18 },
  ) fails :no_way_found
}

test "neighboring brackets that hold the same words are found" {
  lines: List<Text> = [
    "[I |I I you |you ]we [I we we |we you you |you |you I we ].",
    "[see I we |we I ]we you you we I I [|I |you ][|I |see you |we |you ][|I |you ].",
    "[|see I |you ][|I |see see we ][see |we you we |you I ].",
    "[see |see see ]see you I you you [|I we I |see |see see see ]we .",
  ]

  _ = folded(expansions(lines), Limits { max_lines: 4, max_width: 79 })
}

// With so few words, lines overlap and share parts by accident, which is what misleads a search.
type Word = the | old | dog | runs
type Phrase = List<Word> where it.size <= 2
type Choices = List<Phrase> where 1 <= it.size <= 3
type Pattern = List<Choices> where it.size <= 4
type Patterns = List<Pattern> where 1 <= it.size <= 4

fn spelled(pattern: Pattern) -> Text {
  pattern
      .map(choices => {
        phrases = choices.map(phrase => phrase.map(word => "{word.name} ").join(""))
        if phrases.size == 1 { phrases[0] } else { "[{phrases.join("|")}]" }
      })
      .join("")
    + "."
}

test "answers that came from a few lines fit in as many lines, no wider" (patterns: Patterns) {
  lines = patterns.map(pattern => spelled(pattern))
  max_width = lines.map(line => line.size).max() else panic("there's at least one line")
  _ = folded(expansions(lines), Limits { max_lines: lines.size, max_width })
}

// Where the list first has a sentence that `line` accepts.
fn first_listed(line: Str, answers: [Text]) -> Int {
  accepted = expansions([line])
  answers.find_where(answer => accepted.has(answer)) else panic("a line accepts listed sentences")
}

test "lines and choices come in the order in which the list first uses them" (
  patterns: Patterns,
  seed: u64,
) {
  var answers = expansions(patterns.map(pattern => spelled(pattern))), rng = random.new(seed)
  rng.shuffle(edit answers)
  lines = folded(answers, Limits { max_lines: 8, max_width: 200 })
  expect lines.map(line => first_listed(line, answers)).is_sorted()

  for line in lines {
    for open, byte in line.bytes {
      if byte != '[' { continue }
      close = open + line[open..].find_or_end(']')
      ranks = line[open + 1..close].split('|').map(choice => {
        (choice.is_empty(), first_listed("{line[..open]}{choice}{line[close + 1..]}", answers))
      })

      expect ranks.is_sorted()
    }
  }
}

type Fragment = List<Symbol> where it.size <= 2

test "no bracket stands inside a word of any sentence that its line accepts" (
  start: Fragment,
  firsts: [Fragment; 2],
  middle: Symbol?,
  seconds: [Fragment; 2],
) {
  // The long phrases make it worth folding.
  groups = [firsts, seconds].map(pair => "[{words.spelled(pair[0])}|{words.spelled(pair[1])}]")
  between = middle.map(symbol => "{symbol.character}") else ""
  answers = expansions(["aaa aaa aaa{words.spelled(start)}{groups.join(between)}aaa aaa aaa"])
  for line in folded(answers) {
    for at, byte in line.bytes {
      if byte is not '[' | ']' { continue }
      cut = if byte == '[' { at } else { at + 1 }
      for head in expansions(["({line[..cut]}"]) {
        expect expansions(["{line[cut..]})"]).all(tail => not words.is_inside(head, tail))
      }
    }
  }
}

type Texts = List<Text> where 1 <= it.size <= 5

test "any characters are written exactly" (start: Text, middles: Texts, end: Text) {
  answers = middles.map(middle => "x{start}{middle}{end}".replace("\n", " ").replace("\r", " "))
  _ = folded(answers, Limits { max_lines: 2, max_width: 1_000_000 })
}
