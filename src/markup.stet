// Reads the editor's marked text, a line at a time. README.md describes the format.
import scan
import unicode
import ./characters
import ./closing_up
import ./clusters { Piece }
import ./collation { Collation, Manuscript }
import ./collator { Collator, fits }
import ./false_gap
import ./losses
import ./marks { Keyword }
import ./places
import ./scanning { blanks, ends_common_text, whitespace }
import ./stretches
import ./tokens { Token }

type Parser { scanner: scan.Scanner, collator: Collator = Collator() }

// Fails with a scan.ParseError at the first mistake.
pub fn parse(text: Str) -> Collation {
  normalized = characters.normalize_spaces(text)
  var parser = Parser { scanner: scan.new(normalized) }
  characters.refuse_controls(parser.scanner)
  while not parser.scanner.is_at_end() {
    parser.scanner.skip_while(blanks)
    match parser.scanner.peek() {
      none | some('\n') => parser.collator.end_paragraph()
      some('#') => _ = parser.scanner.eat_until('\n')
      some('@') => parser.read_declaration()
      else => parser.read_line()
    }

    _ = parser.scanner.eat("\n")
  }

  parser.expect_copies()
  parser.refuse_unclosed_stretch()
  (take parser.collator).finish()
}

fn Parser.expect_copies(self) {
  if @collator.collation.manuscripts.is_empty() {
    fail @scanner.error("name the copies first, each on a line such as \"@copy A\"")
  }
}

fn Parser.read_declaration(edit self) {
  proved require @collator.passages.is_empty()

  start = @scanner.offset()
  if @scanner.eat_until_one_of(whitespace) != "@copy" {
    fail @scanner.error_at(start, `expected @copy; to begin a line of text with @, write \@`)
  }

  if not @collator.collation.lines.is_empty() {
    fail @scanner.error_at(start, "every @copy has to come before the text")
  }

  @scanner.skip_while(blanks)
  name = @scanner.eat_until_one_of(whitespace).char_list()
  if name.size != 1 or not unicode.is_letter(name[0]) {
    fail @scanner.error_at(start, "a copy is named by one letter, as in \"@copy A\"")
  }

  letter = name[0]
  if @collator.collation.letters().has(letter) {
    fail @scanner.error_at(start, "there's already a copy {letter}")
  }

  @collator.add_manuscript(Manuscript { letter, description: @scanner.eat_until('\n').trim() })
}

fn Parser.read_line(edit self) {
  claim if succeeds { @collator.passages.is_empty() }

  @expect_copies()
  while @scanner.peek() is some(next) and next != '\n' {
    @read_unspaced()
    @scanner.skip_while(blanks)
  }

  @collator.end_line()
}

// Reads the marks and clusters up to the next space or line end.
fn Parser.read_unspaced(edit self) {
  var follows_text = false
  while not @is_at_space() {
    if marks.peek(@scanner) is some(keyword) {
      @read_mark(keyword)
      if not @is_at_cluster() { continue }
      @read_cluster_after_mark(keyword, follows_text)
    } else {
      @read_cluster(tokens.split)
    }

    follows_text = true
  }
}

// The end of a line or of the text counts as a space.
fn Parser.is_at_space(self) -> Bool { @scanner.peek_byte() is none | some(' ' | '\n') }

fn Parser.is_at_cluster(self) -> Bool {
  if @scanner.peek_byte() == '{' { marks.peek(@scanner) is none } else { not @is_at_space() }
}

fn Parser.read_mark(edit self, keyword: Keyword) {
  mark = marks.read(edit @scanner, keyword, @collator.collation.letters())
  @collator.follow(mark) catch e {
    fail match e {
      losses.Mistake(mistake) => @scanner.error_at(mark.letters_start, mistake.message())
      stretches.Mistake(mistake) => @scanner.error_at(mark.start, mistake.message())
    }
  }
}

// `follows_text` says whether there's a cluster before the mark too, with no space between.
fn Parser.read_cluster_after_mark(edit self, keyword: Keyword, follows_text: Bool) {
  if closing_up.is_at_closing_punctuation(@scanner) {
    @read_cluster(closing_up.split_after_mark)
  } else if follows_text {
    fail @scanner.error(
      "a {keyword.subject} can't split a word or its punctuation; mark it at a space"
    )
  } else {
    @read_cluster(tokens.split)
  }
}

// `split_common` splits the cluster into tokens if it has no place.
fn Parser.read_cluster(edit self, split_common: fn(Str) -> List<Token>) {
  @expect_present_copy()
  start = @scanner.offset()
  pieces = @read_pieces()
  if clusters.common_text(pieces) is some(text) {
    @collator.add_common(split_common(text))
  } else {
    @collator.add_place(pieces)
  }

  if false_gap.is_completed_by(pieces, @scanner.text_since(start), @collator) {
    fail @scanner.error_at(
      start,
      `⟨***⟩ would pass for lost pages; mark those as in {lost A}, or else write ⟨* * *⟩`,
    )
  }
}

fn Parser.expect_present_copy(self) {
  if not @collator.is_all_absent() { return }
  why = if @collator.is_all_lost() { "lost" } else { "omitting or lost" }
  fail @scanner.error("every copy is {why} here, so none can have this text")
}

fn Parser.read_pieces(edit self) -> List<Piece> {
  claim if succeeds {
    every piece in result {
      fits(piece, @collator.collation.manuscripts, @collator.presence)
    }
  }

  var pieces = List<Piece>()
  while @is_at_cluster() {
    match @scanner.peek_byte() {
      some('{') => pieces.push(
        :place(places.read(edit @scanner, @collator.collation.letters(), @collator.presence))
      )
      some('}') => fail @scanner.error(`this } closes nothing; for a brace in the text, write \}`)
      else => pieces.push(:common(scanning.read_text(edit @scanner, ends_common_text)))
    }
  }

  pieces
}

fn Parser.refuse_unclosed_stretch(self) {
  (start, mistake) = @collator.presence.stretches.first_unclosed() else return
  fail @scanner.error_at(start, mistake.message())
}
