// Reads the editor's marked text. README.md describes the format.
import scan
import unicode
import ./characters
import ./clusters { Piece }
import ./collation { Absence, Collation, Line, Manuscript, Passage, Reading, has_readings_for }
import ./losses
import ./marks { Keyword, Mark }
import ./places
import ./presence { Presence }
import ./scanning { blanks, ends_common_text, whitespace }
import ./stretches
import ./tokens { Token }

type Parser {
  scanner: scan.Scanner,
  collation: Collation = Collation(),
  presence: Presence = Presence {},
  passages: List<Passage> = [],  // those of the current line
  common: List<Token> = [],      // what the copies that are present read since the last passage
}
  claim has_readings_for(@passages, @collation.manuscripts.size)

// Fails with a scan.ParseError at the first mistake.
pub fn parse(text: Str) -> Collation {
  normalized = characters.normalize_spaces(text)
  var parser = Parser { scanner: scan.new(normalized) }
  characters.refuse_controls(parser.scanner)
  var starts_paragraph = false
  while not parser.scanner.is_at_end() {
    parser.scanner.skip_while(blanks)
    match parser.scanner.peek() {
      none | some('\n') => starts_paragraph = true
      some('#') => _ = parser.scanner.eat_until('\n')
      some('@') => parser.read_declaration()
      else => {
        passages = parser.read_line()
        if not passages.is_empty() {
          parser.collation.add_line(Line { starts_paragraph, passages })
          starts_paragraph = false
        }
      }
    }

    _ = parser.scanner.eat("\n")
  }

  parser.expect_copies()
  parser.refuse_unclosed_stretch()
  parser.record_final_loss()
  take parser.collation
}

fn Parser.expect_copies(self) {
  if @collation.manuscripts.is_empty() {
    fail @scanner.error("name the copies first, each on a line such as \"@copy A\"")
  }
}

fn Parser.read_declaration(edit self) {
  proved require @passages.is_empty()

  start = @scanner.offset()
  if @scanner.eat_until_one_of(whitespace) != "@copy" {
    fail @scanner.error_at(start, `expected @copy; to begin a line of text with @, write \@`)
  }

  if not @collation.lines.is_empty() {
    fail @scanner.error_at(start, "every @copy has to come before the text")
  }

  @scanner.skip_while(blanks)
  name = @scanner.eat_until_one_of(whitespace).char_list()
  if name.size != 1 or not unicode.is_letter(name[0]) {
    fail @scanner.error_at(start, "a copy is named by one letter, as in \"@copy A\"")
  }

  letter = name[0]
  if @collation.letters().has(letter) {
    fail @scanner.error_at(start, "there's already a copy {letter}")
  }

  @collation.add_manuscript(Manuscript { letter, description: @scanner.eat_until('\n').trim() })
}

fn Parser.read_line(edit self) -> List<Passage> {
  @expect_copies()
  var touches_text = false, touches_mark = false, last_mark = Keyword.lost
  while @scanner.peek() is some(next) and next != '\n' {
    start = @scanner.offset()
    closes_up = touches_mark and @is_at_closing_punctuation()
    if marks.peek(@scanner) is some(mark) {
      @read_mark(mark)
      (touches_mark, last_mark) = (true, mark)
    } else if touches_text and not closes_up {
      fail @scanner.error(
        "a {last_mark.subject} can't split a word or its punctuation; mark it at a space"
      )
    } else if @is_all_lost() {
      fail @scanner.error("every copy is lost here, so none can have this text")
    } else if @is_all_absent() {
      fail @scanner.error("every copy is omitting or lost here, so none can have this text")
    } else {
      pieces = @read_cluster()
      @add_cluster(pieces, closes_up)
      @refuse_gap(pieces, start)
      (touches_text, touches_mark) = (true, false)
    }

    if not @scanner.eat_while(blanks).is_empty() { (touches_text, touches_mark) = (false, false) }
  }

  @end_common_passage()
  replace(edit @passages, [])
}

// Whether the next cluster begins with a sign that belongs to the words before it, and has no word
// or place.
fn Parser.is_at_closing_punctuation(self) -> Bool {
  var ahead = copy @scanner
  text = scanning.read_text(edit ahead, ends_common_text)
  touches_place = ahead.peek() == '{' and marks.peek(ahead) is none
  text.chars.first() is some(',' | '.' | ';' | ':' | '!' | '?' | '”' | '’' | ')' | ']')
    and not touches_place
    and not text.chars.any(tokens.is_word_char)
}

// Whether a piece has a wording for just the copies that are neither lost nor omitting.
spec fn fits(piece: Piece, manuscripts: [Manuscript], presence: Presence) -> Bool {
  :place(wordings) = piece else return true
  wordings.size == manuscripts.size and every at, manuscript in manuscripts {
    (wordings[at] is none) == presence.is_absent(manuscript.letter)
  }
}

fn Parser.read_cluster(edit self) -> List<Piece> {
  claim if succeeds {
    every piece in result { fits(piece, @collation.manuscripts, @presence) }
  }

  var pieces = List<Piece>()
  while @scanner.peek_byte() is some(next) and not whitespace.has(next) {
    match next {
      '{' if marks.peek(@scanner) is not none => break
      '{' => pieces.push(:place(places.read(edit @scanner, @collation.letters(), @presence)))
      '}' => fail @scanner.error(`this } closes nothing; for a brace in the text, write \}`)
      else => pieces.push(:common(scanning.read_text(edit @scanner, ends_common_text)))
    }
  }

  pieces
}

// Fails if the cluster that was just added completes the sign for lost pages in any copy's own
// wording. Signs close up, so it may have begun in an earlier cluster.
fn Parser.refuse_gap(self, pieces: [Piece], start: Size) {
  if not @scanner.text_since(start).contains("⟩") { return }
  for manuscript, absence in @absences() {
    text = clusters.text_of(pieces, manuscript) else continue
    if absence is not none or not (text.starts_with("⟩") or text.contains("*⟩")) { continue }

    // No text has more tokens than bytes.
    ending = @last_tokens(manuscript, tokens.gap.text.size + text.size)
    if tokens.join(ending).contains(tokens.gap.text) {
      fail @scanner.error_at(
        start,
        `⟨***⟩ would pass for lost pages; mark those as in {lost A}, or else write ⟨* * *⟩`,
      )
    }
  }
}

// Returns the last tokens that a present copy has on this line, from after any loss.
fn Parser.last_tokens(self, manuscript: Size, most: Int) -> List<Token> {
  var backward = @common.last_items(most).reversed()
  for passage in reverse @passages {
    reading = passage.readings[manuscript]
    if backward.size == most or reading is :absent(:lost) { break }
    if reading is :reads(wording) {
      backward.append(wording.value.last_items(most - backward.size).reversed())
    }
  }

  backward.reversed()
}

fn Parser.add_cluster(edit self, pieces: [Piece], closes_up: Bool) {
  proved require every piece in pieces { fits(piece, @collation.manuscripts, @presence) }

  if clusters.common_text(pieces) is some(text) {
    var wording = tokens.split(text)
    if closes_up { wording[0].close_up_left() }
    @common.append(wording)
    return
  }

  @end_common_passage()
  @add_passage(clusters.read(pieces, @absences()))
}

fn Parser.end_common_passage(edit self) {
  if not @common.is_empty() { @add_common_passage() }
}

fn Parser.add_common_passage(edit self) {
  wording = Frozen.of(replace(edit @common, []))
  readings = @absences()
    .map(absence => if absence is some(why) { Reading.absent(why) } else { Reading.reads(wording) })
  @add_passage(readings)
}

fn Parser.add_passage(edit self, take readings: List<Reading>) {
  proved require readings.size == @collation.manuscripts.size

  // A passage shows a copy as lost just where the editor has marked it so.
  proved require every at, manuscript in @collation.manuscripts {
    (readings[at] is :absent(:lost)) == @presence.losses.has(manuscript.letter)
  }

  // It shows a copy as omitting wherever a stretch says so, except where that copy is lost.
  proved require every at, manuscript in @collation.manuscripts {
    (readings[at] is :absent(:omitting))
      == (@presence.stretches.is_omitting(manuscript.letter)
        and not @presence.losses.has(manuscript.letter))
  }

  @passages.push(Passage { readings })
  @presence.losses.set_all_shown()
}

fn Parser.is_all_lost(self) -> Bool { @presence.losses.count() == @collation.manuscripts.size }

fn Parser.absences(self) -> List<Absence?> {
  @collation.manuscripts.map(manuscript => @presence.absence_of(manuscript.letter))
}

fn Parser.is_all_absent(self) -> Bool {
  @collation.manuscripts.all(manuscript => @presence.absence_of(manuscript.letter) is not none)
}

fn Parser.read_mark(edit self, keyword: Keyword) {
  mark = marks.read(edit @scanner, keyword, @collation.letters())
  @follow(mark) catch e {
    fail match e {
      losses.Mistake(mistake) => @scanner.error_at(mark.letters_start, mistake.message())
      stretches.Mistake(mistake) => @scanner.error_at(mark.start, mistake.message())
    }
  }
}

fn Parser.follow(edit self, mark: Mark) {
  @end_common_passage()
  match mark.keyword {
    :lost => for letter in mark.letters { @presence.losses.lose(letter) }
    :resumes => for letter in mark.letters { @resume(letter) }
    :omits => for letter in mark.letters { @presence.stretches.omit(letter, mark.start) }
    :rejoins => for letter in mark.letters { @presence.stretches.rejoin(letter) }
    :only => @presence.stretches.begin_only(mark.letters, mark.start)
    :end => @presence.stretches.end_only()
  }
}

fn Parser.resume(edit self, letter: Char) {
  // The missing pages may have held words that no other copy has, so they get a passage.
  if @presence.losses.is_unshown(letter) or @is_all_lost() { @add_common_passage() }
  @presence.losses.resume(letter)
}

fn Parser.refuse_unclosed_stretch(self) {
  (start, mistake) = @presence.stretches.first_unclosed() else return
  fail @scanner.error_at(start, mistake.message())
}

// A copy that breaks off after the last word still ends in a gap.
fn Parser.record_final_loss(edit self) {
  if @presence.losses.are_all_shown() { return }
  @add_common_passage()
  @collation.extend_last_line(@passages)
}
