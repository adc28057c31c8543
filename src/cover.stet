// Looks for a few lines that between them accept every answer.
//
// Finding the best lines is NP-hard, so this is a local search. Each attempt drops some lines and
// grows new ones from the answers that are then missing. An answer that stays missing gains weight,
// until a line that takes it in beats the lines that we have.
import random { Rng }
import ./draft { Leeway }
import ./growth { Goal, Grower, Line }
import ./phrasebook { Phrasebook }
import ./review { Limits }

pub data Effort {
  attempts_to_fit: Int = 5000,
  attempts_to_shorten: Int = 200,  // in a row that gain nothing, once the answers fit
  work_to_fit: Int = 100_000_000,  // These two keep a long list to some seconds.
  work_to_shorten: Int = 5_000_000,
}

// These numbers vary the attempts, and no rule depends on their exact values. But changing one
// changes what the search finds, so run test/large_lists.py and test/dropped_answers.py afterward.

// Lines can only trade answers if they're dropped together. Dropping more would throw away most of
// what was found, at the usual limit of four.
const max_dropped_lines = 3

// Thrifty lines make a shorter quiz, but a tight limit needs the others, so both are tried as
// often.
const thrifty_chance = 0.5

// Crossing the seed with other answers, its partners, finds choices that no answer has by itself.
// That's slow and most lines don't need it, so only some lines of advice do it, with a few
// partners.
const partner_chance = 0.3
const max_partners = 3

type Search {
  grower: Grower,
  max_lines: Int,
  weights: List<Int>,
  max_suggestions: Int = 0,
  rng: Rng = random.new(0),  // The seed is fixed so that a list always gives the same quiz.
}

// Returns the lines, or none if it found none that fit. Each answer must fit on a line by itself.
pub fn find(listed: Set<Text>, limits: Limits, effort: Effort = Effort {}) -> List<Text>? {
  var search = Search {
    grower: Grower(listed, limits.max_width),
    max_lines: limits.max_lines,
    weights: List.filled(listed.size, 1),
  }

  lines = search.shorten(try search.fit(effort), effort)
  lines.sorted_by(line => line.accepts[..]).map(line => line.text)
}

// Looks for up to `max_count` sentences to suggest, with which the answers fit. It returns each
// list of them that it found, from the longest to the shortest. Each answer must fit on a line by
// itself.
pub fn find_additions(
  listed: Set<Text>,
  limits: Limits,
  phrasebook: Phrasebook,
  max_count: Int,
  effort: Effort = Effort {},
) -> List<List<Text>> {
  var search = Search {
    grower: Grower(listed, limits.max_width, phrasebook),
    max_lines: limits.max_lines,
    weights: List.filled(listed.size, 1),
    max_suggestions: max_count,
  }

  var found = List<List<Text>>()
  while search.max_suggestions > 0 {
    lines = search.fit(effort) else break
    shortest = search.shorten(lines, effort)
    additions =
      search.suggestions(shortest) else panic("the search keeps only lines that have some")
    search.max_suggestions = additions.size - 1
    if not additions.is_empty() { found.push(additions) }
  }

  found
}

fn unlisted(lines: [Line]) -> Set<Text> {
  var sentences = Set<Text>()
  for line in lines { sentences.extend(line.unlisted) }
  sentences
}

// What the teacher would have to add for `lines` to be right, or none if we can't suggest that.
fn Search.suggestions(self, lines: [Line]) -> List<Text>? {
  phrasebook = @grower.phrasebook else return []
  suggestions = try phrasebook.suggestions(unlisted(lines).into_list(), @grower.answers.texts)
  if suggestions.size <= @max_suggestions { suggestions } else { none }
}

fn Search.fit(edit self, effort: Effort) -> List<Line>? {
  var lines = List<Line>()
  for _ in 0..effort.attempts_to_fit {
    attempt = @regrow(lines)
    if @missing_weight(attempt) <= @missing_weight(lines) { lines = attempt }

    missing = @missing(lines)
    if missing.is_empty() and @suggestions(lines) is not none { return lines }
    if @grower.work > effort.work_to_fit { break }
    for answer in missing { @weights[answer] += 1 }
  }

  none
}

fn Search.shorten(edit self, take lines: List<Line>, effort: Effort) -> List<Line> {
  for edit weight in @weights { weight = 1 }
  work_limit = @grower.work + effort.work_to_shorten
  var best_bulk = @bulk(lines) else panic("the lines fit")
  var best = lines, fruitless = 0
  while fruitless < effort.attempts_to_shorten and @grower.work <= work_limit {
    fruitless += 1
    attempt = @regrow(best)
    if not @missing(attempt).is_empty() { continue }
    attempt_bulk = @bulk(attempt) else continue
    if attempt_bulk < best_bulk { fruitless = 0 }
    if attempt_bulk <= best_bulk {
      best = attempt
      best_bulk = attempt_bulk
    }
  }

  best
}

// What we minimize: the suggestions, then the characters, with line breaks, and then the
// number of lines.
fn Search.bulk(self, lines: [Line]) -> (Int, Int, Int)? {
  ((try @suggestions(lines)).size, lines.sum(line => line.text.char_count() + 1), lines.size)
}

// Drops a few lines, and grows others until nothing is missing or no line is left.
fn Search.regrow(edit self, lines: [Line]) -> List<Line> {
  var attempt = copy lines
  for _ in 0..min(attempt.size, 1 + @rng.below(max_dropped_lines)) {
    _ = attempt.swap_remove(@rng.below(attempt.size))
  }

  while attempt.size < @max_lines {
    missing = @missing(attempt)
    seed = @rng.choice(missing) else break
    var worth = List.filled(@weights.size, 0)
    for answer in missing { worth[answer] = @weights[answer] }
    var goal = Goal {
      seed,
      worth,
      is_thrifty: @rng.chance(thrifty_chance),
      leeway: @leeway(attempt),
    }

    if goal.leeway.spare > 0 and @rng.chance(partner_chance) {
      goal.partners = @rng.sample(missing, min(missing.size, max_partners))
    }

    attempt.push(@grower.grow(goal, edit @rng))
  }

  attempt
}

// A line tends to use all the leeway that it gets, so it gets a random part of what `lines` leave.
fn Search.leeway(edit self, lines: [Line]) -> Leeway {
  phrasebook = @grower.phrasebook else return Leeway {}
  max_unlisted = @max_suggestions * phrasebook.forms_per_suggestion()
  granted = unlisted(lines)
  Leeway { spare: @rng.between(0, max_unlisted - granted.size), granted }
}

// The positions of the answers that no line accepts.
fn Search.missing(self, lines: [Line]) -> List<Int> {
  var is_accepted = List.filled(@weights.size, false)
  for line in lines {
    for answer in line.accepts { is_accepted[answer] = true }
  }

  var missing = List<Int>()
  for answer in 0..is_accepted.size {
    if not is_accepted[answer] { missing.push(answer) }
  }

  missing
}

fn Search.missing_weight(self, lines: [Line]) -> Int {
  @missing(lines).sum(answer => @weights[answer])
}
