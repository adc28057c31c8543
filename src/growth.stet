// Grows one line from one answer, by adding the best choice again and again until none is left.
import random { Rng }
import ./draft { Draft, Opening }
import ./notation
import ./variation { Sentence, Variation }

// A finished line, and the positions of the answers that it accepts.
pub data Line { text: Text, accepts: List<Int> }

pub data Goal {
  seed: Int,         // the position of the answer to start from
  worth: List<Int>,  // what each answer is worth to this line, which is 0 if it isn't needed
  is_thrifty: Bool,  // whether to leave out answers that would be shorter on lines of their own
}

pub type Grower {
  listed: Set<Text>,
  sentences: List<Sentence>,
  max_width: Int,
  pub readonly work: Int = 0,  // a count of steps, which unlike time is the same on every machine
}

data Candidate { answer: Int, variation: Variation }
data Move { opening: Int, variation: Variation, gained: List<Int>, score: F64 }

pub fn Grower.new(listed: Set<Text>, max_width: Int) -> Grower {
  Grower { listed, sentences: listed.map(answer => Sentence(answer)), max_width }
}

pub fn Grower.grow(edit self, goal: Goal, edit rng: Rng) -> Line {
  var draft = Draft(@listed.key_at(goal.seed))
  var is_accepted = List.filled(@listed.size, false)
  is_accepted[goal.seed] = true

  var candidates = @candidates(goal.seed)
  loop {
    openings = draft.openings(@max_width)
    move = @best_move(draft, openings, edit candidates, is_accepted, goal, edit rng) else break
    draft.add(openings[move.opening], move.variation)
    for answer in move.gained { is_accepted[answer] = true }
  }

  var accepts = List<Int>()
  for answer, is_in_line in is_accepted {
    if is_in_line { accepts.push(answer) }
  }

  draft.tidy_spaces()
  Line { text: draft.written(@listed), accepts }
}

// Also drops the candidates that can't be added anywhere. A line only gains width and combinations,
// so they aren't worth trying again.
fn Grower.best_move(
  edit self,
  draft: Draft,
  openings: [Opening],
  edit candidates: List<Candidate>,
  is_accepted: [Bool],
  goal: Goal,
  edit rng: Rng,
) -> Move? {
  var best: Move? = none
  for candidate in replace(edit candidates, []) {
    if is_accepted[candidate.answer] { continue }

    var is_possible = false
    @work += openings.size
    for index, opening in openings {
      if not opening.has_room_for(candidate.variation) { continue }
      width = draft.width_with(opening, candidate.variation)
      if width > @max_width { continue }
      added = draft.combinations(opening, candidate.variation, @listed) else continue

      is_possible = true
      @work += added.size
      gained = added.filter(answer => not is_accepted[answer])
      merit = @merit(goal, gained, width - draft.width) else continue

      // The noise lets a later attempt from the same seed take another path.
      score = merit * (1.0 + rng.float())
      if best is some(rival) and rival.score >= score { continue }
      best = Move { opening: index, variation: candidate.variation, gained, score }
    }

    if is_possible { candidates.push(candidate) }
  }

  best
}

fn Grower.candidates(self, seed: Int) -> List<Candidate> {
  var candidates = List<Candidate>()
  for answer, sentence in @sentences {
    for variation in @sentences[seed].variations(sentence) {
      candidates.push(Candidate { answer, variation })
    }
  }

  candidates
}

// What a choice gains for each character that it costs, or none if it isn't worth adding.
fn Grower.merit(self, goal: Goal, gained: [Int], cost: Int) -> F64? {
  worth = gained.sum(answer => goal.worth[answer])
  if worth == 0 { return none }
  if goal.is_thrifty and cost > gained.sum(answer => @size_alone(answer)) { return none }

  F64(worth) / F64(max(cost, 1))
}

// The characters that an answer takes on a line of its own, with the line break.
fn Grower.size_alone(self, answer: Int) -> Int { notation.width(@listed.key_at(answer)) + 1 }
