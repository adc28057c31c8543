fn allows(sentence: Str) -> Bool {
  Phrasebook(["I see a dog!", "We, too, see it?", "犬だ"], wrong: ["We see a dogs"])
    .allows(sentence)
}

test "the answers' own words may be put together in a new way" {
  expect allows(each("We see a dog?", "I, too, see it!", "だ犬", "!it"))
}

test "a new word is refused, even if it's made of old ones or is in a mark" {
  expect not allows(each("I see a cat!", "Wetoo see it?", "i see it", "I see dogs", "猫だ"))
}

test "a sentence that is marked wrong is refused" {
  expect not Phrasebook(["a car", "the owl"], wrong: ["a owl"]).allows("a owl")
}

test "a sentence that wouldn't read as itself once it's pasted is refused" {
  expect not allows(each("", " a dog", "a dog ", "? a dog", "! a dog"))
}
