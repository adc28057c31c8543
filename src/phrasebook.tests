fn allows(sentence: Str) -> Bool {
  Phrasebook(["I see a dog!", "We, too, see it?", "犬だ"], wrong: ["We see a dogs"])
    .allows(sentence)
}

test "the answers' own words may be put together in a new way" {
  expect allows(each("We see a dog?", "I, too, see it!", "だ犬", "!it"))
}

test "a new word is refused, even if it's made of old ones or is in a mark" {
  expect not allows(each("I see a cat!", "Wetoo see it?", "i see it", "I see dogs", "猫だ"))
}

test "a sentence that is marked wrong is refused" {
  expect not Phrasebook(["a car", "the owl"], wrong: ["a owl"]).allows("a owl")
}

test "a sentence that wouldn't read as itself once it's pasted is refused" {
  expect not allows(each("", " a dog", "a dog ", "? a dog", "! a dog"))
}

test "with an optional stop, a mark covers both forms" {
  phrasebook =
    Phrasebook(["a car.", "a car", "the owl.", "the owl"], [each("a owl.", "a owl")], :optional)
  expect not phrasebook.allows(each("a owl.", "a owl")) and phrasebook.allows("the car.")
}

test "a sentence isn't suggested for just one of its forms" {
  answers: List<Text> = ["a car.", "a car", "the owl.", "the owl", "the owl!"]
  phrasebook = Phrasebook(answers, [], :optional)
  listed = Set.of(answers)
  expect phrasebook.suggestions(["the car", "a car!", "the car."], listed) == ["a car!", "the car."]
  expect phrasebook.suggestions([each("the car", "the car.")], listed) is none
}

test "an ending counts only if it was typed" {
  answers: List<Text> = ["a car?.", "the owl"]
  (listed, unlisted): (Set<Text>, List<Text>) = (Set.of(answers), ["the car?"])
  expect Phrasebook(answers, [], :optional).suggestions(unlisted, listed) is none
  expect Phrasebook(answers + ["a car?"], [], :optional).suggestions(unlisted, listed) == unlisted
}
