import ./old_quiz { OldQuiz }

fn exercise_of(lines: Str) -> Listed { answer_list.parse("? p\n{lines}")[0] }
fn room(max_lines: Limit, max_width: Limit) -> Limits { Limits { max_lines, max_width } }

test "an exercise that fits gets no advice" {
  expect find(exercise_of("Hello\nHi"), room(1, 10)) is none
}

test "each limit is the least that's enough, with the other unchanged" {
  some(advice) = find(exercise_of("one\ntwo\nthree\nfour\nfive"), room(2, 5)) else panic("fits")
  expect (advice.max_lines, advice.max_width) == (5, "[one|two|four]".size)
}

test "more lines can't help an answer that is too long, however many are allowed" {
  some(advice) =
    find(exercise_of("Yes [sic]"), room(each(1, Int.max_value()), 10)) else panic("fits")
  expect (advice.max_lines, advice.max_width) == (none, 11)
}

type BlindReader {}

BlindReader is OldQuiz {
  fn read(self, _quiz: Str) -> List<Exercise> { [] }
  forward write
}

test "a remedy that the old reader doesn't confirm isn't given" with OldQuiz = BlindReader {} {
  some(advice) = find(exercise_of("Hello\nHi"), room(1, 9)) else panic("fits")
  expect (advice.max_lines, advice.max_width) == (none, none)
}
