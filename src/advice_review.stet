// Decides whether the sentences that the search proposed may be printed as advice. The search keeps
// to the phrasebook, which has these rules too but isn't proved. So take nothing from it here, or
// one slip could get past both.
import ./answer_list
import ./endings { ending }
import ./full_stop { FinalStop }
import ./listed { Listed }
import ./marks

pub const max_additions = 10

pub fn approves(additions: [Text], listed: Listed) -> Bool {
  claim if result {
    1 <= additions.size <= 10 and every sentence in additions {
      not marks.is_marked(sentence, listed.wrong)
        and not is_marked_without_stop(sentence, listed)
        and not listed.accepted().answers.has(sentence)
        and ends_as_required(sentence, listed)
    }
  }

  if required_endings(listed.exercise.answers, listed.final_stop) is some(endings)
      and not additions.all(sentence => endings.has(ending(sentence))) {
    return false
  }

  answers = listed.accepted().answers
  wrong = marks.keys(listed.wrong)
  1 <= additions.size <= max_additions
    and listed.final_stop.accepted(additions).all(sentence => not wrong.has(marks.key(sentence)))
    and additions.all(
      sentence => not answers.has(sentence) and answer_list.reads_as_answer(sentence)
    )
}

// A suggestion must have one of these endings. It's none if no answer has an optional stop.
fn required_endings(answers: [Text], final_stop: FinalStop) -> Set<Text>? {
  claim (result is none)
    == (final_stop is :required
      or every answer in answers { full_stop.without_stop(answer) is none })
  claim if result is some(endings) {
    every signs in endings {
      signs != "" and any answer in answers { ending(answer) == signs }
    }
  }

  if final_stop is :required or answers.all(answer => full_stop.without_stop(answer) is none) {
    return none
  }

  Set.of(answers.map(answer => ending(answer)).filter(signs => signs != ""))
}

pub spec fn is_marked_without_stop(sentence: Text, listed: Listed) -> Bool {
  listed.final_stop is :optional
    and full_stop.without_stop(sentence) is some(bare)
    and marks.is_marked(bare, listed.wrong)
}

pub spec fn ends_as_required(sentence: Text, listed: Listed) -> Bool {
  typed = listed.exercise.answers
  if listed.final_stop is :required { return true }
  if every answer in typed { full_stop.without_stop(answer) is none } { return true }

  ending(sentence) != "" and any answer in typed { ending(answer) == ending(sentence) }
}
