// Why a list is refused.

pub data InvalidList { line_number: Int, problem: Problem }

pub table Problem     | message: Str {
  no_prompt           | "this sentence isn't below a prompt; start each exercise with a ? line"
  empty_prompt        | "the prompt is empty"
  no_answers          | "the exercise has no answers"
  carriage_return     | "there's a carriage return inside the line"
  other_break         | "there's a soft line break or a page break inside the line; use a plain line break"
  byte_order_mark     | "there's a byte-order mark inside the line; end each list with a line break"
  disguised           | "this looks like a prompt or a blank line, but starts with an invisible mark"
  other_question_mark | "this looks like a prompt, but its question mark isn't the plain ?"
  stray_mark          | "this ! line isn't in an exercise; put it among the exercise's answers"
  disguised_mark      | "this looks like a ! line, but starts with an invisible character"
  lookalike_mark      | "this looks like a ! line, but doesn't start with the plain ! and a plain space"
  quoted              | "this looks like a prompt or a ! line, but is in quotation marks"
  only_marks          | "the exercise has no answers, only sentences that are marked wrong"
  listed_and_wrong    | "this sentence is both listed as an answer and marked wrong"
  optional_and_wrong  | "this sentence is both accepted without its full stop and marked wrong"
}
