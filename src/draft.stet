// One answer line in the making. It starts as a single sentence, its seed, and takes in
// variations of the seed as choices. Positions are bytes of the seed.
import ./answers { Answers }
import ./notation
import ./variation { Variation }
import ./word_breaks { Sentence }

// A pair of brackets. One of its choices is the seed's own text from `start` to `end`.
data Group { start: Size, end: Size, choices: List<Text> }

// The groups are in order and don't overlap. `width` is that of the line once it's written.
pub type Draft { pub readonly seed: Text, groups: List<Group>, pub readonly width: Int }

// A place for one more choice: a single group that replaces `groups[first..last]`. If that's no
// groups, the choice is separate from all the others. If it's several, they become one, which is
// how choices that depend on each other stay together.
pub type Opening {
  first: Size,
  last: Size,
  merged: Group?,             // the replaced groups, with their combinations spelled out
  merged_width: Int,          // the line's width after that alone
  room_start: Size,           // where the group before ends
  room_end: Size,             // where the group after starts
  heads: Frozen<List<Text>>,  // all that the line accepts before room_start
  tails: Frozen<List<Text>>,  // and after room_end
}

// The unlisted sentences that a line may accept. A quiz has no leeway: only advice gets some.
pub data Leeway {
  granted: Set<Text> = Set(),  // these, which are going to be suggested anyway
  spare: Int = 0,              // and this many others
}

pub fn Leeway.grant(edit self, sentences: [Text]) {
  for sentence in sentences {
    if @granted.add(sentence) { @spare -= 1 }
  }
}

pub data Combinations {
  positions: List<Int> = [],  // of the listed ones
  unlisted: List<Text> = [],  // apart from those that are granted
}

// Whether a choice may be added at an opening.
pub type Verdict = allowed(Combinations) | too_many_unlisted | cuts_a_word

pub fn Draft.new(seed: Str) -> Draft { Draft { seed, groups: [], width: notation.width(seed) } }

// Every sentence that the line accepts, once.
pub fn Draft.sentences(self) -> List<Text> { @expand(0, @groups, @seed.size) }

// What the seed's text from `start` to `end` can become, given the groups inside it.
fn Draft.expand(self, start: Size, groups: [Group], end: Size) -> List<Text> {
  var texts: List<Text> = [""], at = start
  for group in groups {
    var longer = Set<Text>()
    for text in texts {
      for choice in group.choices { longer.put("{text}{@seed[at..group.start]}{choice}") }
    }

    texts = longer.into_list()
    at = group.end
  }

  for edit text in texts { text.add(@seed[at..end]) }
  texts
}

// Every opening that doesn't already make the line too wide.
pub fn Draft.openings(self, max_width: Int) -> List<Opening> {
  room_ends = @groups.map(group => group.start) + [@seed.size]
  tails = List.filled_by(room_ends.size, last => {
    Frozen.of(@expand(room_ends[last], @groups[last..], @seed.size))
  })

  var openings = List<Opening>()
  for first in 0..=@groups.size {
    room_start = if first == 0 { 0 } else { @groups[first - 1].end }
    heads = Frozen.of(@expand(0, @groups[..first], room_start))
    for last in first..=@groups.size {
      merged = @merge(@groups[first..last])
      merged_width = @width
        + (merged.map(group => @group_width(group)) else 0)
        - @groups[first..last].sum(group => @group_width(group))
      if merged_width > max_width { break }

      openings.push(Opening {
        first,
        last,
        merged,
        merged_width,
        room_start,
        room_end: room_ends[last],
        heads,
        tails: tails[last],
      })
    }
  }

  openings
}

fn Draft.merge(self, groups: [Group]) -> Group? {
  start = (try groups.first()).start
  end = (try groups.last()).end
  Group { start, end, choices: @expand(start, groups, end) }
}

// How much wider the line is with this group than with just the seed's text there.
fn Draft.group_width(self, group: Group) -> Int {
  notation.choices_width(group.choices) - notation.width(@seed[group.start..group.end])
}

pub fn Opening.has_room_for(self, variation: Variation) -> Bool {
  @room_start <= variation.start and variation.end <= @room_end
}

// Where the brackets stand once `variation` is added here. They cover it and any merged group.
fn Opening.span_with(self, variation: Variation) -> (Size, Size) {
  group = @merged else return (variation.start, variation.end)
  (min(group.start, variation.start), max(group.end, variation.end))
}

// The line's width after `add`, worked out without building anything.
pub fn Draft.width_with(self, opening: Opening, variation: Variation) -> Int {
  words = notation.width(variation.words)
  group = opening.merged else return @width + words + "[|]".size

  // The group grows to cover the variation, so the seed's text between them gets repeated.
  (start, end) = opening.span_with(variation)
  group_padding = @padding_width(start, group.start, group.end, end)
  words_padding = @padding_width(start, variation.start, variation.end, end)
  opening.merged_width + (group.choices.size - 1) * group_padding + "|".size + words + words_padding
}

fn Draft.padding_width(self, start: Size, inner_start: Size, inner_end: Size, end: Size) -> Int {
  notation.width(@seed[start..inner_start]) + notation.width(@seed[inner_end..end])
}

// Goes through the sentences that `add` would bring in.
pub fn Draft.verdict(
  self,
  opening: Opening,
  variation: Variation,
  answers: Answers,
  leeway: Leeway,
) -> Verdict {
  (start, end) = opening.span_with(variation)
  var found = Combinations {}, sentence = ""
  for head in opening.heads {
    for tail in opening.tails {
      sentence.clear()
      sentence.add(head)
      sentence.add(@seed[opening.room_start..variation.start])
      sentence.add(variation.words)
      sentence.add(@seed[variation.end..opening.room_end])
      sentence.add(tail)
      if answers.texts.position(sentence) is some(position) {
        before = head.size + (start - opening.room_start)
        after = tail.size + (opening.room_end - end)
        if cuts_a_word(answers.sentences[position], before, after) { return :cuts_a_word }
        found.positions.push(position)
      } else if not leeway.granted.has(sentence) {
        if found.unlisted.size >= leeway.spare { return :too_many_unlisted }
        found.unlisted.push(sentence)
      }
    }
  }

  :allowed(found)
}

// Whether brackets that leave this many bytes of `sentence` before and after them would cut a word.
// Choices can run together into a word that neither makes alone, as in `any[,|][ |]way`. Any such
// word that's new to the line crosses one of the new choice's brackets, so only those are tried.
fn cuts_a_word(sentence: Sentence, before: Size, after: Size) -> Bool {
  not (sentence.can_cut[before] and sentence.can_cut[sentence.text.size - after])
}

pub fn Draft.add(edit self, opening: Opening, variation: Variation) {
  require opening.has_room_for(variation)

  group = opening.merged else Group {
    start: variation.start,
    end: variation.end,
    choices: [@seed[variation.start..variation.end]],
  }

  (start, end) = opening.span_with(variation)
  var choices =
    group.choices.map(choice => { "{@seed[start..group.start]}{choice}{@seed[group.end..end]}" })

  choices.push("{@seed[start..variation.start]}{variation.words}{@seed[variation.end..end]}")
  @width = @width_with(opening, variation)
  @groups.remove_range(opening.first, opening.last)
  @groups.insert(opening.first, Group { start, end, choices })
}

// Turns `a[ big|] dog` into `a [big |]dog`, which is as wide and accepts the same, but reads
// better. It goes from the right, since a space that one group gives up can let the one before it
// move.
pub fn Draft.tidy_spaces(edit self) {
  var room_end = @seed.size
  for index in reverse 0..@groups.size {
    edit group = @groups[index]
    if @seed[group.end..room_end].starts_with(" ")
        and group.choices.all(choice => choice.is_empty() or choice.starts_with(" ")) {
      group = Group {
        start: group.start + 1,
        end: group.end + 1,
        choices: group.choices.map(choice => copy "{choice} "[1..]),
      }
    }

    room_end = group.start
  }
}

// Writes the line. Choices follow the order of the teacher's list, but an empty one comes last.
pub fn Draft.written(self, listed: Set<Text>) -> Text {
  var line = "", at = 0
  for index, group in @groups {
    line.add(notation.escape(@seed[at..group.start]) + notation.choices(@in_order(index, listed)))
    at = group.end
  }

  line + notation.escape(@seed[at..])
}

// A group's choices, in the order in which the list first uses them.
fn Draft.in_order(self, index: Size, listed: Set<Text>) -> List<Text> {
  group = @groups[index]
  heads = @expand(0, @groups[..index], group.start)
  tails = @expand(group.end, @groups[index + 1..], @seed.size)
  ranked = group.choices.map(choice => {
    var first = listed.size
    for head in heads {
      for tail in tails {
        position = listed.position("{head}{choice}{tail}") else continue  // It's a suggestion.
        first = min(first, position)
      }
    }

    (choice.is_empty(), first, choice)
  })

  ranked.sorted().map(((_, _, choice)) => choice)
}
