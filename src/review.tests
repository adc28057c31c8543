const pets = Exercise { prompt: "Tier", answers: ["a dog", "an owl", "a dog"] }
const roomy = Limits { max_lines: 4, max_width: 80 }

test "the same sentences are approved in any order or form" {
  approve(each("? Tier\n[an owl|a dog]\n", "? Tier\na dog\na[ dog|n owl]\n"), pets, roomy)
}

test "separating an article from its noun is caught" {
  expect approve("? Tier\n[a|an] [dog|owl]\n", pets, roomy) fails :other_answers(Difference {
    missing: [],
    extra: ["a owl", "an dog"],
  })
}

test "a dropped answer is caught" {
  expect approve("? Tier\na dog\n", pets, roomy) fails :other_answers(Difference {
    missing: ["an owl"],
    extra: [],
  })
}

test "a changed prompt, a second exercise and broken brackets are caught" {
  expect approve("? Tiere\n[a dog|an owl]\n", pets, roomy) fails :other_prompt
  expect approve("? Tier\n[a dog|an owl]\n? Tier\nx\n", pets, roomy) fails :other_prompt
  expect approve("? Tier\n[a dog|an owl\n", pets, roomy) fails :unreadable(_)
}

test "the limits are inclusive, count characters and leave out the prompt" {
  exercise = Exercise { prompt: "a long prompt", answers: ["süß", "é"] }
  text = "? a long prompt\nsüß\né\n"
  approve(text, exercise, Limits { max_lines: 2, max_width: 3 })
  expect approve(text, exercise, Limits { max_lines: 1, max_width: 3 }) fails :over_limits
  expect approve(text, exercise, Limits { max_lines: 2, max_width: 2 }) fails :over_limits
}
