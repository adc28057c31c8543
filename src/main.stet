// fold-answers [--advise] [--optional-stop] [--max-lines N] [--max-width N] [LIST]
//
// Reads a teacher's list and prints the quiz. An exercise that can't be written goes to standard
// error, with all of its answers and marks. With --advise, it only prints how to make those fit.
import cli
import io
import system
import unix { Stderr }
import ./advice
import ./answer_list
import ./full_stop { FinalStop }
import ./list_problem { InvalidList }
import ./listed { Listed }
import ./old_quiz { Exercise }
import ./report
import ./review { Defect, Limit, Limits }
import ./writer { Unfit }

// Folds each exercise's accepted sentences into a few lines of bracketed choices.
data Options {
  list: cli.File?,        // the teacher's list, or standard input if there's none
  max_lines: Limit = 4,   // allow N answer lines in an exercise
  max_width: Limit = 80,  // allow N characters in an answer line
  advise: Bool,           // print no quiz, but say how to make each exercise fit
  optional_stop: Bool,    // also accept each answer without its final full stop
}

Options is cli.Cli { list as "LIST" }

const all_fit: u8 = 0
const some_unfit: u8 = 1
const bad_input: u8 = 2
const output_lost: u8 = 3

type NotUtf8 {}

fn read_list(file: cli.File?, final_stop: FinalStop) -> List<Listed> {
  claim before io.reader_or_stdin(path) { path == file?.path() }

  // The input is read once and in full, so no part of it is skipped.
  claim never uses files except [io.reader_or_stdin, io.Reader.read_all]
  claim never uses Stdin except [io.reader_or_stdin, io.Reader.read_all]
  claim io.Reader.read_all.calls.size <= 1
  claim before io.Reader.read_all(_, max_bytes) { max_bytes == system.no_limit }

  // It's refused only if it can't be read, isn't UTF-8 or is malformed.
  claim if fails {
    io.reader_or_stdin failed _
      or io.Reader.read_all failed _
      or any io.Reader.read_all(_, _) returned contents {
        if contents.utf8() is some(list) { answer_list.parse(list, final_stop) failed _ }
      }
  }

  claim if succeeds {
    any io.Reader.read_all(_, _) returned contents {
      contents.utf8() is some(list) and answer_list.parse(list, final_stop) returned result
    }
  }

  bytes = io.reader_or_stdin(file?.path()).read_all()
  answer_list.parse(bytes.utf8() else fail NotUtf8 {}, final_stop)
}

// Gives the exercise back in the list's own format, so that the teacher can rework it. Returns
// false if the report couldn't be written.
fn report_exercise(listed: Listed, reason: Str) -> Bool {
  claim result == Stderr.write returned :done
  claim Stderr.write.calls.size == 1
  claim any Stderr.write(written) returned _ {
    written == "fold-answers: not written: ".bytes + reason.bytes + ['\n'] + report.listing(listed)
  }

  // io.print_error would spell out some characters, such as the direction marks in Hebrew text.
  Stderr.write("fold-answers: not written: {reason}\n{report.write_exercise(listed)}") is :done
}

data Outcome { texts: List<Text> = [], is_report_lost: Bool = false }

// Returns the text of each exercise that can be written, and reports the others.
fn write_or_report(exercises: [Listed], limits: Limits) -> Outcome {
  // Every text was approved for one of the exercises, under these limits.
  claim every text in result.texts {
    any review.approve(approved, exercise, checked_limits) returned _ {
      approved == text
        and exercises.any(listed => listed.accepted() == exercise)
        and checked_limits == limits
    }
  }

  // No exercise vanishes.
  claim every listed in exercises {
    report_exercise(listed, _) called or any review.approve(text, approved, _) returned _ {
      approved == listed.accepted() and result.texts.has(text)
    }
  }

  // So the count of texts tells whether any was reported.
  claim result.texts.size + report_exercise.calls.size == exercises.size
  claim result.is_report_lost == report_exercise returned false

  var outcome = Outcome {}
  for listed in exercises {
    text = writer.approved_text(listed.accepted(), limits) catch e {
      reason = match e {
        Unfit(unfit) => report.explain_unfit(unfit, limits)
        Defect(defect) => report.explain_defect(defect)
      }

      if not report_exercise(listed, reason) { outcome.is_report_lost = true }
      continue
    }

    outcome.texts.push(text)
  }

  outcome
}

// Returns a block of advice for each exercise that would be reported.
fn advice_blocks(exercises: [Listed], limits: Limits) -> List<Text> {
  // Every block is the advice that was found for one of the exercises, under these limits.
  claim every block in result {
    any advice.write(listed, found) returned written {
      written == block
        and exercises.has(listed)
        and advice.find(listed, limits) returned some(found)
    }
  }

  // No exercise is passed over.
  claim every listed in exercises {
    advice.find(listed, limits) returned none
      or any advice.write(advised, _) returned block { advised == listed and result.has(block) }
  }

  claim result.size == advice.write.calls.size

  var blocks = List<Text>()
  for listed in exercises {
    if advice.find(listed, limits) is some(found) { blocks.push(advice.write(listed, found)) }
  }

  blocks
}

fn print_quiz(exercises: [Listed], limits: Limits) -> u8 {
  Outcome { texts, is_report_lost } = write_or_report(exercises, limits)
  if is_report_lost {
    return print_and_finish(texts, output_lost, "the report is incomplete")
  }

  summary = "wrote {out_of(texts.size, exercises)}, each matched with the list by the old reader"
  if texts.size == exercises.size { return print_and_finish(texts, all_fit, summary) }
  print_and_finish(texts, some_unfit, "{summary}; use --advise to see how to make the rest fit")
}

fn print_advice(exercises: [Listed], limits: Limits) -> u8 {
  blocks = advice_blocks(exercises, limits)
  exit_code = if blocks.is_empty() { all_fit } else { some_unfit }
  print_and_finish(blocks, exit_code, "{out_of(exercises.size - blocks.size, exercises)} fit")
}

fn out_of(count: Int, exercises: [Listed]) -> Text {
  "{count.with_commas()} of {exercises.size.with_noun("exercise", "exercises")}"
}

// If the blocks can't be printed, that's said in place of `exit_code` and `message`.
fn print_and_finish(blocks: [Text], exit_code: u8, message: Str) -> u8 {
  io.write_stdout(blocks.join("\n")) catch e {
    return finish(output_lost, "the output is incomplete: {e}")
  }

  finish(exit_code, message)
}

fn finish(exit_code: u8, message: Str) -> u8 {
  io.report(exit_code, "fold-answers: {system.unquoted_line(message)}")
}

fn main() -> u8 {
  // All that's printed as the quiz is the approved texts, for the list that was read.
  // With --advise, all that's printed is the advice.
  claim before io.write_stdout(output) {
    any cli.read<Options>(_, _, _, _, _) returned options {
      if options.advise {
        any advice_blocks(exercises, _) returned blocks {
          output == blocks.join("\n").bytes and read_list(_, _) returned exercises
        }
      } else {
        any write_or_report(exercises, _) returned outcome {
          output == outcome.texts.join("\n").bytes and read_list(_, _) returned exercises
        }
      }
    }
  }

  // A stop is optional only if the command line says so.
  claim before read_list(_, final_stop) {
    any cli.read<Options>(_, _, _, _, _) returned options {
      (final_stop is :optional) == options.optional_stop
    }
  }

  // The list and the limits are the ones on the command line.
  claim before write_or_report(exercises, limits) {
    any cli.read<Options>(_, _, _, _, _) returned options {
      not options.advise
        and read_list(options.list, _) returned exercises
        and limits.max_lines == options.max_lines
        and limits.max_width == options.max_width
    }
  }

  claim before advice_blocks(exercises, limits) {
    any cli.read<Options>(_, _, _, _, _) returned options {
      options.advise
        and read_list(options.list, _) returned exercises
        and limits.max_lines == options.max_lines
        and limits.max_width == options.max_width
    }
  }

  claim never uses Stdout except [io.write_stdout, cli.read, cli.report]  // cli prints the help.
  claim if report_exercise called { result != 0 }
  claim if report_exercise returned false { result == 3 }

  // Unless the command line is refused, the list is read.
  claim after cli.read<Options>(_, _, _, _, _) returned _ { read_list called }
  claim cli.read<Options> called

  // Once the list is read, the output is printed once, and the exit code says how that went.
  claim io.write_stdout.calls.size <= 1 and write_or_report.calls.size <= 1
  claim after read_list(_, _) returned _ { io.write_stdout called }
  claim if io.write_stdout failed _ { result == 3 }
  claim if io.write_stdout returned _ and not report_exercise returned false {
    result == if report_exercise called or advice.write called { 1 } else { 0 }
  }

  claim if read_list failed _ { result == 2 and io.write_stdout never called }

  options = cli.read<Options>("fold-answers") catch e { return cli.report(e) }
  limits = Limits { max_lines: options.max_lines, max_width: options.max_width }
  final_stop: FinalStop = if options.optional_stop { :optional } else { :required }
  exercises = read_list(options.list, final_stop) catch e {
    return finish(bad_input, match e {
      io.Error(error) => "{error}"
      NotUtf8(_) => "the list isn't UTF-8"
      InvalidList(invalid) => "line {invalid.line_number}: {invalid.problem.message}"
    })
  }

  if options.advise { print_advice(exercises, limits) } else { print_quiz(exercises, limits) }
}
