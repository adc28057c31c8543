test "each line is trimmed, and is a prompt, a mark, an answer or blank" {
  expect read("? Ja\n !  No\n!Gâi \n\t\n").map(line => (line.kind, line.content()))
    == [(:prompt, "Ja"), (:mark, "No"), (:answer, "!Gâi"), (:blank, "")]
}

test "a line that has several problems is refused for the most telling one" {
  (line, problem): (Str, Problem) = each(
    ("？a\u{feff}b\u{c}c\rd", :carriage_return),
    ("？a\u{feff}b\u{c}c", :other_break),
    ("？a\u{feff}b", :byte_order_mark),
    ("？a", :other_question_mark),
    ("\"? a", :quoted),
    ("?", :empty_prompt),
    ("\u{200f}? a", :no_prompt),
    ("\u{200f}! a", :no_prompt),
    ("!\ta", :no_prompt),
  )

  expect read(line) fails InvalidList { line_number: 1, problem }
}

test "a line that comes close to a disguise is still an answer" {
  line = each("\" ? No, thanks.\"", "\"!\u{200f} No, thank.\"", "\u{200f}! \u{200f}")
  expect read("? p\n{line}")[1].kind is :answer
}
