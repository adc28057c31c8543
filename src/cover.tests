const one_line = Limits { max_lines: 1, max_width: 12 }

test "the search gives up after its attempts or its work" {
  listed = Set.of(["first answer", "other reply"].map(answer => "{answer}"))
  expect find(listed, one_line, Effort { work_to_fit: Int.max_value() }) is none
  expect find(listed, one_line, Effort { attempts_to_fit: Int.max_value(), work_to_fit: 99 })
    is none
}

test "answers that fit one to a line need no effort" {
  listed = Set.of(["first answer", "other reply"].map(answer => "{answer}"))
  effort = Effort { attempts_to_fit: 1, attempts_to_shorten: 0, work_to_fit: 0, work_to_shorten: 0 }
  expect find(listed, Limits { ..one_line, max_lines: 2 }, effort) is some(lines)
    and lines.size == 2
}
