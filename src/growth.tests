fn grown(answers: [Text], max_width: Int = 80, is_thrifty: Bool = false) -> Line {
  var grower = Grower(Set.of(answers), max_width), rng = random.new(0)
  grower.grow(Goal { seed: 0, worth: List.filled(answers.size, 1), is_thrifty }, edit rng)
}

const greetings: List<Text> = ["Hi, my friend", "Hi, my love", "Bye, my friend", "Bye, my love"]

test "a line takes in independent choices" {
  expect grown(greetings) == Line { text: "[Hi|Bye], my [friend|love]", accepts: [0, 1, 2, 3] }
}

test "a line stops at the width" {
  expect grown(greetings, 26).accepts.size == 4
  expect grown(greetings, 25).accepts.size == 2
}

test "unrelated answers share a line unless it's thrifty" {
  expect grown(["Hello", "Hi"]).text == "[Hello|Hi]"
  expect grown(["Hello", "Hi"], is_thrifty: true).text == "Hello"
}

test "an answer that isn't needed isn't added" {
  var grower = Grower(Set.of(greetings), 80), rng = random.new(0)
  goal = Goal { seed: 0, worth: [1, 1, 0, 0], is_thrifty: false }
  expect grower.grow(goal, edit rng).text == "Hi, my [friend|love]"
}

test "a line accepts an unlisted sentence only if it has the leeway, and may suggest it" {
  (leeway, wrong, expected): (Leeway, List<Text>, List<Text>) = each(
    (Leeway {}, [], []),
    (Leeway { spare: 1 }, [], [greetings[3]]),
    (Leeway { granted: Set.of(greetings[3..]) }, [], [greetings[3]]),
    (Leeway { spare: 1 }, [greetings[3]], []),
  )

  var grower = Grower(Set.of(greetings[..3]), 26, Phrasebook(greetings, wrong)), rng = random.new(0)
  line = grower.grow(Goal { seed: 0, worth: [1, 1, 1], is_thrifty: false, leeway }, edit rng)
  expect line.unlisted == expected and line.accepts.size == 2 + expected.size
}
