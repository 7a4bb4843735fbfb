// Reads a line of shorthand, such as `O 150 L+100 80 A12 ? S`.

import big { Integer }
import ./layout { Extent, FocalLength, Layout, Object, Part, Place, Spacing, Step }
import ./length { Distance, Length }

pub table Problem | message: Str {
  not_a_word      | "expected a gap, ?, O, a lens such as L+100, an opening such as A12, or S"
  not_a_number    | "expected a number of millimeters, such as 12.5"
  too_fine        | "a length has at most three decimal places"
  negative        | "a gap or a rail position can't be negative"
  zero_focus      | "a focal length can't be 0"
  no_extent       | "a height or a diameter has to be more than 0"
  no_object       | "a layout begins with the object, O"
  second_object   | "a layout has only one object"
  nothing_after   | "a lens, an opening or a screen has to come after this"
  two_gaps        | "there's already a gap here, with no part after it"
  missing_gap     | "this part needs a gap before it (0 if the two touch) or an @ position"
  gap_before_held | "a part has a gap before it or an @ position, but not both"
  past_screen     | "nothing can come after the screen"
  second_unknown  | "only one gap can be unknown. To slide a lens, hold the screen: O ? L+100 S@450"
  nothing_to_find | "an unknown gap needs a screen, S, to bring into focus"
  stray_infinity  | "infinity can only be written as O@inf or S@inf"
  gap_to_infinity | "S@inf takes no gap: put it right after the last lens or opening"
  no_lens         | "a layout with inf needs a lens"
}

// Words are numbered from 1.
pub data Mistake { word_number: Int, word: Text, problem: Problem }
pub data Blank {}

type Word = object(Object) | spacing(Spacing) | part(Part, held_at: Distance?) | distant_screen

// The words that a step is written as.
spec fn words_of(step: Step) -> [Word] {
  if step.spacing is :held(position) {
    [:part(step.part, some(position))]
  } else {
    [:spacing(step.spacing), :part(step.part, none)]
  }
}

// The words that come after the object.
spec fn words_after_object(steps: [Step], has_distant_screen: Bool) -> [Word] {
  steps.flat_map(step => words_of(step)) + if has_distant_screen { [:distant_screen] } else { [] }
}

spec fn is_zero_gap(word: Word) -> Bool { word is :spacing(:gap(gap)) and gap.is_zero() }

fn read_length(text: Str) -> Length {
  length.read(text) catch e {
    fail match e {
      :not_a_number => Problem.not_a_number
      :too_fine => Problem.too_fine
    }
  }
}

fn read_distance(text: Str) -> Distance {
  Distance.of(read_length(text)) else fail Problem.negative
}

fn read_extent(text: Str) -> Extent { Extent.of(read_length(text)) else fail Problem.no_extent }

fn read_object(size: Str, place: Place) -> Object {
  Object { size: if size.is_empty() { none } else { some(read_extent(size)) }, place }
}

// Reads what comes before `@inf`.
fn read_distant(name: Str) -> Word {
  if name == "S" { return :distant_screen }

  size = name.strip_prefix("O") else fail Problem.stray_infinity
  :object(read_object(size, :infinity))
}

fn read_word(text: Str) -> Word {
  claim (succeeds and result is :spacing(:unknown)) == (text == "?")
  claim if succeeds { result is not :spacing(:held(_)) }

  if text == "?" { return :spacing(:unknown) }

  upper = text.upper_ascii()
  if upper.strip_suffix("@INF") is some(name) { return read_distant(name) }
  if upper.contains("INF") { fail Problem.stray_infinity }
  if text.get(0) is some('0'..='9' | '+' | '-' | '.') { return :spacing(:gap(read_distance(text))) }

  (name, position) = upper.cut('@')
  held_at = if position is some(digits) { some(read_distance(digits)) } else { none }
  if name.strip_prefix("O") is some(size) {
    :object(read_object(size, :at(held_at else Integer.from_int(0))))
  } else if name.strip_prefix("L") is some(size) {
    :part(:lens(FocalLength.of(read_length(size)) else fail Problem.zero_focus), held_at)
  } else if name.strip_prefix("A") is some(size) {
    :part(:opening(read_extent(size)), held_at)
  } else if name == "S" {
    :part(:screen, held_at)
  } else {
    fail Problem.not_a_word
  }
}

// The steps that have been read, and a gap that's still waiting for its part.
type Draft { steps: List<Step> = [], waiting: Spacing? = none, has_distant_screen: Bool = false }
  claim @waiting is not some(:held(_))
  claim @waiting is none or not @has_distant_screen
  claim every at, step in @steps {
    step.part is not :screen or (at == @steps.size - 1 and not @has_distant_screen)
  }
  claim every at, step in @steps {
    if step.spacing is :unknown {
      @waiting is not some(:unknown)
        and every earlier in 0..at { @steps[earlier].spacing is not :unknown }
    }
  }

spec fn Draft.words(self) -> [Word] {
  words_after_object(@steps, @has_distant_screen)
    + if @waiting is some(spacing) { [:spacing(spacing)] } else { [] }
}

fn Draft.has_screen(self) -> Bool { @has_distant_screen or @steps.last()?.part is some(:screen) }

fn Draft.has_unknown(self) -> Bool { @steps.any(step => step.spacing is :unknown) }

fn Draft.add(edit self, word: Word) {
  proved require word is not :spacing(:held(_))
  claim if succeeds { @words() == (old self).words() + [word] }

  if @has_screen() { fail Problem.past_screen }

  match word {
    :object(_) => fail Problem.second_object
    :spacing(spacing) => {
      if @waiting is not none { fail Problem.two_gaps }
      if spacing is :unknown and @has_unknown() { fail Problem.second_unknown }
      @waiting = spacing
    }
    :part(part, none) => {
      spacing = @waiting.take() else fail Problem.missing_gap
      @steps.push(Step { spacing, part })
    }
    :part(part, some(position)) => {
      if @waiting is not none { fail Problem.gap_before_held }
      @steps.push(Step { spacing: :held(position), part })
    }
    :distant_screen => {
      if @waiting is not none { fail Problem.gap_to_infinity }
      @has_distant_screen = true
    }
  }
}

fn mistake(words: [Str], at: Int, problem: Problem) -> Mistake {
  Mistake { word_number: at + 1, word: words[at], problem }
}

pub fn parse(line: Str) -> Layout {
  claim if succeeds { result.makes_sense() }

  // The layout is the whole line: no word is dropped, changed or made up, except that a gap of 0
  // may be implied after a distant object.
  claim if succeeds {
    typed = line.words().list()
    kept = words_after_object(result.steps, result.has_distant_screen)
    implied = 1 + kept.size - typed.size
    (implied == 0 or (implied == 1 and result.object.is_distant() and is_zero_gap(kept[0])))
      and read_word(typed[0]) returns :object(result.object)
      and every at, word in kept {
        at < implied or read_word(typed[at + 1 - implied]) returns word
      }
  }

  words = line.words().list()
  first = words.first() else fail Blank {}
  first_word = read_word(first) catch problem { fail mistake(words, 0, problem) }
  :object(object) = first_word else fail mistake(words, 0, :no_object)

  var draft = Draft {}
  spec var implied = 0
  for at in 1..words.size {
    invariant if draft.has_unknown() or draft.waiting is some(:unknown) { words.has("?") }
    invariant draft.words().size == at - 1 + implied
    invariant implied == 0
      or (implied == 1 and at > 1 and object.is_distant() and is_zero_gap(draft.words()[0]))
    invariant every done, word in draft.words() {
      done < implied or read_word(words[done + 1 - implied]) returns word
    }

    word = read_word(words[at]) catch problem { fail mistake(words, at, problem) }
    if at == 1 and object.is_distant() and word is :part(_, none) {
      draft = Draft { waiting: :gap(Integer.from_int(0)) }
      spec implied = 1
    }

    draft.add(word) catch problem { fail mistake(words, at, problem) }
  }

  layout = Layout { object, steps: draft.steps, has_distant_screen: draft.has_distant_screen }
  if layout.has_infinity() and not layout.has_lens() {
    fail mistake(words, if object.is_distant() { 0 } else { words.size - 1 }, :no_lens)
  }

  if draft.waiting is not none or draft.steps.is_empty() {
    fail mistake(words, words.size - 1, :nothing_after)
  }

  if not draft.has_screen() and words.find("?") is some(at) {
    fail mistake(words, at, :nothing_to_find)
  }

  layout
}
