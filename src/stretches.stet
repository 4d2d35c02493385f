// Follows the marks that open and close stretches, to know which copies are omitting.

pub type Mistake =
  | already_omitting(Char)
  | nothing_to_rejoin(Char)
  | never_rejoins(Char)
  | only_inside_only
  | no_only_to_end
  | only_never_ends

pub fn Mistake.message(self) -> Text {
  match self {
    :already_omitting(letter) => "{letter}'s last \{omits} is still open"
    :nothing_to_rejoin(letter) => "there's no \{omits {letter}} to close"
    :never_rejoins(letter) => "this stretch is never closed by \{rejoins {letter}}"
    :only_inside_only => `the last {only} is still open; inside it, use {omits}`
    :no_only_to_end => `there's no {only} to close`
    :only_never_ends => `this stretch is never closed by {end only}`
  }
}

// Here and below, `start` is where the opening mark stands in the text.
data OmitsMark { letter: Char, start: Size }

data OnlyMark { letters: List<Char>, start: Size }

// Those that are open at some point in the text.
pub type Stretches { omits_marks: List<OmitsMark> = [], only: OnlyMark? = none }

pub fn Stretches.new() -> Stretches {
  claim every letter: Char { not result.is_omitting(letter) }

  Stretches {}
}

fn Stretches.has_omits_mark(self, letter: Char) -> Bool {
  @omits_marks.any(mark => mark.letter == letter)
}

// Whether any of them says that the copy omits. It may be lost as well.
pub fn Stretches.is_omitting(self, letter: Char) -> Bool {
  @has_omits_mark(letter) or (@only is some(only) and not only.letters.has(letter))
}

pub fn Stretches.omit(edit self, letter: Char, start: Size) {
  claim fails == (old self).has_omits_mark(letter)
  claim if succeeds {
    @only == old @only and every other: Char {
      @has_omits_mark(other) == (other == letter or (old self).has_omits_mark(other))
    }
  }

  if @has_omits_mark(letter) { fail Mistake.already_omitting(letter) }
  @omits_marks.push(OmitsMark { letter, start })
}

pub fn Stretches.rejoin(edit self, letter: Char) {
  claim succeeds == (old self).has_omits_mark(letter)
  claim if succeeds {
    @only == old @only and every other: Char {
      @has_omits_mark(other) == (other != letter and (old self).has_omits_mark(other))
    }
  }

  if not @has_omits_mark(letter) { fail Mistake.nothing_to_rejoin(letter) }
  @omits_marks.retain(mark => mark.letter != letter)
}

pub fn Stretches.begin_only(edit self, letters: [Char], start: Size) {
  claim succeeds == (old @only is none)
  claim if succeeds {
    every letter: Char {
      @is_omitting(letter) == ((old self).is_omitting(letter) or not letters.has(letter))
    }
  }

  if @only is not none { fail Mistake.only_inside_only }
  @only = OnlyMark { letters: copy letters, start }
}

pub fn Stretches.end_only(edit self) {
  claim fails == (old @only is none)
  claim every letter: Char { @is_omitting(letter) == (old self).has_omits_mark(letter) }

  if @only is none { fail Mistake.no_only_to_end }
  @only = none
}

// Returns where the earliest of them begins, and the mistake that it is if the text ends here.
pub fn Stretches.first_unclosed(self) -> (Size, Mistake)? {
  claim (result is none) == (@omits_marks.is_empty() and @only is none)

  var unclosed = @omits_marks.map(mark => (mark.start, Mistake.never_rejoins(mark.letter)))
  if @only is some(only) { unclosed.push((only.start, Mistake.only_never_ends)) }
  unclosed.min_by(((start, _)) => start)
}
