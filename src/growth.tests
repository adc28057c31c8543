fn grown(answers: [Text], max_width: Int = 80, is_thrifty: Bool = false) -> Line {
  var grower = Grower(Set.of(answers), max_width), rng = random.new(0)
  grower.grow(Goal { seed: 0, worth: List.filled(answers.size, 1), is_thrifty }, edit rng)
}

const greetings: List<Text> = ["Hi, my friend", "Hi, my love", "Bye, my friend", "Bye, my love"]

test "a line takes in independent choices" {
  expect grown(greetings) == Line { text: "[Hi|Bye], my [friend|love]", accepts: [0, 1, 2, 3] }
}

test "a line stops at the width" {
  expect grown(greetings, 26).accepts.size == 4
  expect grown(greetings, 25).accepts.size == 2
}

test "unrelated answers share a line unless it's thrifty" {
  expect grown(["Hello", "Hi"]).text == "[Hello|Hi]"
  expect grown(["Hello", "Hi"], is_thrifty: true).text == "Hello"
}

test "an answer that isn't needed isn't added" {
  var grower = Grower(Set.of(greetings), 80), rng = random.new(0)
  goal = Goal { seed: 0, worth: [1, 1, 0, 0], is_thrifty: false }
  expect grower.grow(goal, edit rng).text == "Hi, my [friend|love]"
}
