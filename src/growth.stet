// Grows one line from one answer, by adding the best choice again and again until none is left.
import random { Rng }
import ./answers { Answers }
import ./crossing { draw_crossings }
import ./draft { Combinations, Draft, Leeway, Opening }
import ./notation
import ./phrasebook { Phrasebook }
import ./variation { Variation, variations }
import ./word_breaks { Sentence }

// Two long sentences cross in too many ways to try, so this many are drawn.
const crossings_per_partner = 40

// How often a line that could start from a crossing starts from its answer all the same. A crossing
// may reach more choices, but it costs a suggestion, and neither start is always the better.
const listed_seed_chance = 0.5

// A finished line, the positions of the answers that it accepts, and what else it accepts.
pub data Line { text: Text, accepts: List<Int>, unlisted: List<Text> = [] }

pub data Goal {
  seed: Int,         // the position of the answer to start from
  worth: List<Int>,  // what each answer is worth to this line, which is 0 if it isn't needed
  is_thrifty: Bool,  // whether to leave out answers that would be shorter on lines of their own
  leeway: Leeway = Leeway {},
  partners: List<Int> = [],  // other answers to cross the seed with
}

pub type Grower {
  pub readonly answers: Answers,
  max_width: Int,
  pub readonly phrasebook: Phrasebook?,  // which unlisted sentences a leeway may be spent on
  pub readonly work: Int = 0,  // a count of steps, which unlike time is the same on every machine
}

// A line while it grows.
data Sprout {
  goal: Goal,
  draft: Draft,
  is_accepted: List<Bool>,      // for each answer
  candidates: List<Candidate>,  // the choices that may still be added
}

data Candidate { answer: Int, variation: Variation }
data Trial { width: Int, gained: Combinations }
data Move { opening: Int, variation: Variation, gained: Combinations, score: F64 }

pub fn Grower.new(listed: Set<Text>, max_width: Int, phrasebook: Phrasebook? = none) -> Grower {
  Grower { answers: Answers(listed), max_width, phrasebook }
}

pub fn Grower.grow(edit self, take goal: Goal, edit rng: Rng) -> Line {
  var sprout = @start(goal, edit rng)
  loop {
    openings = sprout.draft.openings(@max_width)
    move = @next_move(edit sprout, openings, edit rng) else break
    sprout.apply(move, openings)
  }

  sprout.into_line(@answers)
}

fn Grower.start(edit self, take goal: Goal, edit rng: Rng) -> Sprout {
  crossing = @crossing(goal, edit rng)
  if crossing is some(sentence) { goal.leeway.grant([sentence.text]) }
  seed = crossing else @answers.sentences[goal.seed]
  var is_accepted = List.filled(@answers.size(), false)
  is_accepted[goal.seed] = crossing is none

  var candidates = @candidates(seed)
  for partner in goal.partners {
    candidates.append(@crossed_candidates(seed, partner, edit rng))
    @work += crossings_per_partner * seed.text.size
  }

  Sprout { goal, draft: Draft(seed.text), is_accepted, candidates }
}

// A choice is added for one of two reasons: it gains answers, or the line's suggestions need a
// stop. The stop gains no answer, so it waits until no other choice is left.
fn Grower.next_move(edit self, edit sprout: Sprout, openings: [Opening], edit rng: Rng) -> Move? {
  @move_for_answers(edit sprout, openings, edit rng) else @move_for_stop(sprout, openings)
}

fn Sprout.apply(edit self, move: Move, openings: [Opening]) {
  @draft.add(openings[move.opening], move.variation)
  for answer in move.gained.positions { @is_accepted[answer] = true }
  @goal.leeway.grant(move.gained.unlisted)
}

fn Sprout.into_line(take self, answers: Answers) -> Line {
  var accepts = List<Int>()
  for answer, is_in_line in @is_accepted {
    if is_in_line { accepts.push(answer) }
  }

  var unlisted = List<Text>()
  if not @goal.leeway.granted.is_empty() {
    unlisted = @draft.sentences().filter(sentence => not answers.has(sentence))
  }

  @draft.tidy_spaces()
  Line { text: @draft.written(answers.texts), accepts, unlisted }
}

// A line only finds the choices that turn its seed into an answer. If a few combinations are
// missing, the one sentence that can reach every choice may be among them.
fn Grower.crossing(self, goal: Goal, edit rng: Rng) -> Sentence? {
  partner = try goal.partners.first()
  if goal.leeway.spare == 0 or rng.chance(listed_seed_chance) { return none }
  crossings = draw_crossings(
    @answers.sentences[goal.seed],
    @answers.sentences[partner],
    crossings_per_partner,
    edit rng,
  )
  text = try rng.choice(crossings.filter(crossing => not @answers.has(crossing)))
  if @is_in_phrasebook([text]) { Sentence(text) } else { none }
}

// The choice that gains most for its width. This also drops the candidates that can't be added
// anywhere. A line only gains width and combinations, so they aren't worth trying again.
fn Grower.move_for_answers(
  edit self,
  edit sprout: Sprout,
  openings: [Opening],
  edit rng: Rng,
) -> Move? {
  var best: Move? = none
  for candidate in replace(edit sprout.candidates, []) {
    if sprout.is_accepted[candidate.answer] { continue }

    var is_possible = false
    @work += openings.size
    for index, opening in openings {
      trial = @trial(sprout, opening, candidate.variation) else continue
      var gained = take trial.gained
      is_possible = true
      @work += gained.positions.size + gained.unlisted.size
      gained.positions.retain(answer => not sprout.is_accepted[answer])
      merit = @merit(sprout.goal, gained, trial.width - sprout.draft.width) else continue

      // The noise lets a later attempt from the same seed take another path.
      score = merit * (1.0 + rng.float())
      if best is some(rival) and rival.score >= score { continue }
      if not @is_in_phrasebook(gained.unlisted) { continue }
      best = Move { opening: index, variation: candidate.variation, gained, score }
    }

    if is_possible { sprout.candidates.push(candidate) }
  }

  best
}

// The stop that the phrasebook asks for, where it takes the least width.
fn Grower.move_for_stop(self, sprout: Sprout, openings: [Opening]) -> Move? {
  draft = sprout.draft
  stop = try @phrasebook?.missing_stop(draft, @answers.texts)
  variation = Variation { start: draft.seed.size, end: draft.seed.size, words: stop }
  index = try openings.find_min_by(opening => {
    (not opening.has_room_for(variation), draft.width_with(opening, variation))
  })

  gained = (try @trial(sprout, openings[index], variation)).gained
  if not @is_in_phrasebook(gained.unlisted) { return none }

  Move { opening: index, variation, gained, score: 0.0 }
}

// What the line would be with this choice, or none if the choice can't be added there.
fn Grower.trial(self, sprout: Sprout, opening: Opening, variation: Variation) -> Trial? {
  if not opening.has_room_for(variation) { return none }
  width = sprout.draft.width_with(opening, variation)
  if width > @max_width { return none }

  match sprout.draft.verdict(opening, variation, @answers, sprout.goal.leeway) {
    :allowed(gained) => Trial { width, gained }
    :too_many_unlisted | :cuts_a_word => none
  }
}

// A quiz has no phrasebook, so its lines may accept nothing that's unlisted.
fn Grower.is_in_phrasebook(self, unlisted: [Text]) -> Bool {
  unlisted.all(sentence => @phrasebook is some(phrasebook) and phrasebook.allows(sentence))
}

fn Grower.candidates(self, seed: Sentence) -> List<Candidate> {
  var candidates = List<Candidate>()
  for answer, sentence in @answers.sentences {
    for variation in variations(seed, sentence) { candidates.push(Candidate { answer, variation }) }
  }

  candidates
}

// An answer that differs from the seed in several places may have a choice that none has by itself.
fn Grower.crossed_candidates(self, seed: Sentence, answer: Int, edit rng: Rng) -> List<Candidate> {
  partner = @answers.sentences[answer]
  crossings = draw_crossings(seed, partner, crossings_per_partner / 2, edit rng)
    + draw_crossings(partner, seed, crossings_per_partner / 2, edit rng)
  crossings
    .filter(crossing => not @answers.has(crossing))
    .flat_map(crossing => variations(seed, Sentence(crossing)))
    .map(variation => Candidate { answer, variation })
}

// What a choice gains for each character that it costs, or none if it isn't worth adding.
fn Grower.merit(self, goal: Goal, gained: Combinations, cost: Int) -> F64? {
  worth = gained.positions.sum(answer => goal.worth[answer])
  if worth == 0 { return none }
  if goal.is_thrifty and cost > gained.positions.sum(answer => @size_alone(answer)) { return none }

  F64(worth) / F64(max(cost, 1) * (1 + gained.unlisted.size))
}

// The characters that an answer takes on a line of its own, with the line break.
fn Grower.size_alone(self, answer: Int) -> Int {
  notation.width(@answers.sentences[answer].text) + 1
}
