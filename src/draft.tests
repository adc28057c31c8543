import ./samples { expansions }
import ./variation { variations }
import ./word_breaks { Sentence }

// Each allowed way to make the draft accept `sentence` too.
fn extensions(draft: Draft, sentence: Str, listed: Set<Text>) -> List<Draft> {
  answers = Answers(listed)
  var drafts = List<Draft>()
  for variation in variations(Sentence(draft.seed), Sentence(sentence)) {
    for opening in draft.openings(1000) {
      if not opening.has_room_for(variation) { continue }
      if draft.verdict(opening, variation, answers, Leeway {}) is not :allowed(_) { continue }

      var extended = copy draft
      extended.add(opening, variation)
      drafts.push(extended)
    }
  }

  drafts
}

// Joins the first two sentences, and returns each way to add the third.
fn third_added(sentences: [Text]) -> List<Text> {
  listed = Set.of(sentences)
  pair = extensions(Draft(sentences[0]), sentences[1], listed)[0]
  extensions(pair, sentences[2], listed).map(draft => draft.written(listed))
}

test "choices may be separate if every combination is listed" {
  expect third_added(["a dog", "a cat", "my dog", "my cat"])
    == ["[a|my] [dog|cat]", "[a dog|a cat|my dog]"]
}

test "choices stay together if one combination is missing" {
  expect third_added(["a dog", "a cat", "my dog"]) == ["[a dog|a cat|my dog]"]
}

test "a choice that isn't allowed says why" {
  var draft = Draft("any, way")
  draft.add(draft.openings(80)[0], Variation { start: 3, end: 4, words: "" })
  apart = draft.openings(80).last() else panic("the line has room")
  no_space = Variation { start: 4, end: 5, words: "" }

  var listed = Set.of(draft.sentences() + ["any,way"])
  expect draft.verdict(apart, no_space, Answers(listed), Leeway {}) is :too_many_unlisted
  listed.put("anyway")
  expect draft.verdict(apart, no_space, Answers(listed), Leeway {}) is :cuts_a_word
}

table Word | text: Str {
  a        | "a "
  b        | "b "
  bracket  | "[é"
}

type Words = List<Word> where it.size <= 4

test "a draft knows its width and its sentences, and they're all listed" (
  sentences: List<Words>,
  picks: List<u8>,
) {
  listed = Set.of(sentences.map(words => words.map(word => word.text).join("") + "."))
  if listed.is_empty() { return }

  var draft = Draft(listed.key_at(0))
  for index, pick in picks.first_items(listed.size - 1) {
    if draft.sentences().has(listed.key_at(index + 1)) { continue }
    options = extensions(draft, listed.key_at(index + 1), listed)
    if options.size > 0 { draft = copy options[Int(pick) % options.size] }
  }

  accepted = draft.sentences()
  draft.tidy_spaces()
  line = draft.written(listed)
  expect draft.width == line.char_count()
  expect expansions([line]).sorted() == accepted.sorted()
  expect listed.has_all(Set.of(accepted))
}
