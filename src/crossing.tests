test "sentences cross at a word or a sign that both have" {
  var rng = random.new(0)
  expect draw_crossings(Sentence("a dog"), Sentence("my old cat"), 99, edit rng).sorted()
    == ["a cat", "a old cat"]
  expect draw_crossings(Sentence("dog"), Sentence("dogs"), 99, edit rng).is_empty()
  expect draw_crossings(Sentence("a ".repeat(999)), Sentence("b ".repeat(999)), 5, edit rng).size
    == 5
}
