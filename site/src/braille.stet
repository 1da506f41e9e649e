// Turns print into uncontracted Unified English Braille.
import ./proofreader
import ./quotes { Nesting }
import ./signs { Dots }

// `print` is the character that this cell completes. Indicators and prefixes have none.
pub data Cell { dots: Dots, print: u8? = none }

// The print that these cells stand for.
pub fn print_of(cells: [Cell]) -> List<u8> { cells.filter_map(cell => cell.print) }

pub fn has_sign(character: u8) -> Bool {
  claim result
    == (character is 'a'..='z' | 'A'..='Z' | '0'..='9' or ` .,;:!?'"-()+=*@&$/#%`.has(character))

  signs.root_of(character) is not none
}

// Returns none if any character has no sign, so that nothing is ever silently left out.
pub fn transcribe(text: [u8]) -> List<Cell>? {
  claim (result is not none) == text.all(has_sign)
  claim if result is some(cells) { print_of(cells) == text and proofreader.approves(cells) }

  var writer = Writer {}
  for at, character in text {
    // The cells so far read back as the text so far.
    invariant writer.is_ready_for(text.get(at)) and print_of(writer.cells) == text[..at]

    // A passage that's open ends before the text does.
    invariant if writer.capitals == :passage { writer.after_passage < text.size - at }

    if not has_sign(character) { return none }
    writer.write(character, text[at + 1..])
  }

  writer.cells
}

// How far the last capital indicator reaches.
type Capitals = off | word | passage

// A passage of capitals ends when only `after_passage` characters are left to write. `last` is
// the last character that was written. `two_cell_quotes` are the innermost of `open_quotes`.
type Writer {
  cells: List<Cell> = [],
  last: u8 = ' ',
  capitals: Capitals = :off,
  after_passage: Size = 0,
  open_quotes: Size = 0,
  two_cell_quotes: Size = 0,
  open_singles: Size = 0,
  is_in_number: Bool = false,
  is_at_word_start: Bool = true,
}

// The proofreader has found no mistake so far, and will read the next cell as the writer expects.
// `next` is the next character to write, which keeps any promise that the cells have made.
spec fn Writer.is_understood(self, next: u8?) -> Bool { @is_understood_after(' ', next) }

spec fn Writer.is_understood_after(self, prefix: Char, next: u8?) -> Bool {
  case: proofreader.Case = match @capitals {
    :off => :lower
    :word => :upper_word
    :passage => :upper_passage
  }

  proofreader.keeps(@promise(), next)
    and proofreader.context_after(@cells) == proofreader.Context {
      prefix,
      last: @last,
      case,
      promise: @promise(),
      open_quotes: @open_quotes,
      two_cell_quotes: @two_cell_quotes,
      open_singles: @open_singles,
      is_in_number: @is_in_number,
      is_at_word_start: @is_at_word_start,
    }
}

spec fn Writer.promise(self) -> proofreader.Promise { proofreader.context_after(@cells).promise }

// Between two characters, a promise is only left open if it can be kept with no more indicators.
spec fn Writer.is_ready_for(self, next: u8?) -> Bool {
  if not @is_understood(next) { return false }
  if @is_at_word_start and (@is_in_number or quotes.is_in_word(@last)) { return false }
  match @promise() {
    :nothing => true
    :word_end => not @is_at_word_start
    :capital => @capitals == :word and not @is_in_number
    :digit => @is_in_number
    :no_digit => @last == '.' and @capitals != :word and not @is_in_number and not @is_at_word_start
    else => false
  }
}

// The writer has added just this character since `before`, and can go on with `next`.
spec fn Writer.has_added(self, character: u8, before: Writer, next: u8?) -> Bool {
  @is_ready_for(next) and print_of(@cells) == print_of(before.cells) + [character]
}

// A passage that's open will close within `rest`, and not between a point and its digit.
spec fn Writer.closes_within(self, rest: [u8]) -> Bool {
  @capitals != :passage
    or (@after_passage <= rest.size and rest.get(rest.size - @after_passage) is not some('0'..='9'))
}

// `rest` is the text after this character.
fn Writer.write(edit self, character: u8, rest: [u8]) {
  proved require @is_ready_for(character) and @closes_within(rest) and has_sign(character)
  claim @has_added(character, old self, rest.first()) and @closes_within(rest)
  claim if @capitals == :passage { @after_passage < rest.size }

  match character {
    'a'..='z' => @write_small_letter(character)
    'A'..='Z' => @write_capital(character, rest)
    '0'..='9' => @write_in_number(character)
    '.' if @is_after_lead_in() and rest.first() is some('0'..='9') => @write_in_number(character)
    '.' | ',' if @is_in_number => @write_in_number(character)
    '"' => @write_quote(rest)
    '\'' => @write_single(rest)
    else => @write_symbol(character, rest)
  }

  if @capitals == :passage and rest.size <= @after_passage { @end_capitals() }
}

// What has been written leads up to something, as "$" or "x=" does, and doesn't end anything.
fn Writer.is_after_lead_in(self) -> Bool {
  @is_at_word_start or @last is ',' | ';' | ':' | '+' | '=' | '*' | '@' | '&' | '$' | '/' | '#'
}

fn Writer.write_small_letter(edit self, letter: u8) {
  proved require @is_ready_for(letter) and letter is 'a'..='z'
  claim @has_added(letter, old self, none)

  if @capitals != :off { @end_capitals() }

  // Straight after a number, "a" to "j" would be read as more digits.
  if @is_in_number and letter <= 'j' { put(edit @cells, signs.grade_one) }
  put_root(edit @cells, letter)
  (@last, @is_in_number, @is_at_word_start) = (letter, false, false)
}

fn Writer.write_capital(edit self, letter: u8, rest: [u8]) {
  proved require @is_ready_for(letter) and @closes_within(rest) and letter is 'A'..='Z'
  claim @has_added(letter, old self, rest.first()) and @closes_within(rest)

  if @capitals == :off { @begin_capitals(rest) }

  // Inside a passage, there's no capital indicator to end a number.
  if @is_in_number and letter <= 'J' { put(edit @cells, signs.grade_one) }
  put_root(edit @cells, letter)
  (@last, @is_in_number, @is_at_word_start) = (letter, false, false)
}

// One indicator makes a capital of a letter, two of a word, and three of a passage.
fn Writer.begin_capitals(edit self, rest: [u8]) {
  proved require @is_ready_for('A') and @capitals == :off
  claim @is_understood_after(signs.capital, 'A') and not @is_in_number and @closes_within(rest)
  claim match @capitals {
    :off => @promise() is :nothing | :no_digit
    :word => @promise() == :two_capitals and rest.first() is some('A'..='Z')
    :passage => @promise() == :capital
  }

  claim print_of(@cells) == print_of(old @cells)

  if @last is not 'a'..='z' and @passage_length(rest) is some(length) {
    (@capitals, @after_passage) = (:passage, rest.size - length)
  } else if rest.first() is some('A'..='Z') {
    @capitals = :word
  }

  put(edit @cells, signs.capital)
  if @capitals != :off { put(edit @cells, signs.capital) }
  if @capitals == :passage { put(edit @cells, signs.capital) }
  @is_in_number = false
}

fn Writer.end_capitals(edit self) {
  proved require @is_understood(none) and @capitals != :off
  proved require @capitals == :passage or @promise() == :nothing
  claim @is_understood(if old @capitals == :word { 'a' } else { none })
  claim print_of(@cells) == print_of(old @cells)

  put(edit @cells, signs.capital)
  put(edit @cells, '⠄')
  (@capitals, @is_in_number) = (:off, false)
}

fn Writer.write_in_number(edit self, character: u8) {
  proved require @is_ready_for(character)
  proved require character is '0'..='9'
    or (character is '.' | ',' and @is_in_number)
    or (character == '.' and @is_after_lead_in())
  claim @has_added(
    character,
    old self,
    if character == '.' and not (old @is_in_number) { '0' } else { none },
  )

  if not @is_in_number { put(edit @cells, signs.numeric) }
  put_root(edit @cells, character)
  if @capitals == :word { @capitals = :off }
  (@last, @is_in_number, @is_at_word_start) = (character, true, false)
}

fn Writer.write_quote(edit self, rest: [u8]) {
  proved require @is_ready_for('"')
  claim @has_added('"', old self, rest.first())

  if @nesting().opens_double(rest) {
    // Partway through a word, the one cell would be read as a question mark.
    if not @is_at_word_start or @two_cell_quotes > 0 {
      put(edit @cells, signs.double_quote)
      @two_cell_quotes += 1
    }

    @open_quotes += 1
    @finish_quote('"', opens: true)
  } else if @open_quotes > 0 {
    if @two_cell_quotes > 0 {
      put(edit @cells, signs.double_quote)
      @two_cell_quotes -= 1
    }

    @open_quotes -= 1
    @finish_quote('"', opens: false)
  } else {
    @write_symbol('"', rest)
  }
}

fn Writer.nesting(self) -> Nesting {
  Nesting {
    last: @last,
    is_at_word_start: @is_at_word_start,
    doubles: @open_quotes,
    singles: @open_singles,
  }
}

fn Writer.write_single(edit self, rest: [u8]) {
  proved require @is_ready_for('\'')
  claim @has_added('\'', old self, rest.first())

  role = @nesting().role_of_single(rest)
  match role {
    :opening => @open_singles += 1
    :closing => @open_singles -= 1
    :apostrophe => return @write_symbol('\'', rest)
  }

  put(edit @cells, signs.single_quote)
  @finish_quote('\'', opens: role == :opening)
}

fn Writer.finish_quote(edit self, mark: u8, opens: Bool) {
  put(edit @cells, if opens { '⠦' } else { '⠴' }, print: mark)
  if @capitals == :word { @capitals = :off }
  (@last, @is_in_number, @is_at_word_start) = (mark, false, opens)
}

fn Writer.write_symbol(edit self, symbol: u8, rest: [u8]) {
  proved require @is_ready_for(symbol) and has_sign(symbol)
  proved require symbol is not 'a'..='z' | 'A'..='Z' | '0'..='9'
  proved require not (@is_in_number and symbol is '.' | ',')
  proved require symbol != '"' or not (@open_quotes > 0 or @is_at_word_start)
  proved require not (symbol == '.' and @is_after_lead_in() and rest.first() is some('0'..='9'))
  claim @has_added(symbol, old self, rest.first())

  // At the start of a word, a bare question mark would be read as an opening quote.
  if symbol == '?' and @is_at_word_start { put(edit @cells, signs.grade_one) }
  if signs.prefix_of(symbol) is some(prefix) { put(edit @cells, prefix) }
  put_root(edit @cells, symbol)
  if @capitals == :word { @capitals = :off }
  (@last, @is_in_number) = (symbol, false)
  if symbol != '\'' { @is_at_word_start = symbol is ' ' | '-' | '(' }
}

fn put_root(edit cells: List<Cell>, character: u8) {
  root = signs.root_of(character) else panic("transcribe only writes characters that have signs")
  put(edit cells, root, print: character)
}

fn put(edit cells: List<Cell>, dots: Dots, print: u8? = none) {
  claim proofreader.context_after(cells)
    == proofreader.context_after(old cells).after(Cell { dots, print })

  cells.push(Cell { dots, print })
}

// A passage is three or more words in capitals. Given the text after a word's first capital, this
// returns how much of it belongs to the passage, if one starts there.
fn Writer.passage_length(self, rest: [u8]) -> Size? {
  claim if result is some(size) {
    size == rest.size or rest.get(size) is some(' ' | ')' | '"' | '\'')
  }

  var words = 0, words_within = 0, length = 0, start = 0
  for word in rest.split(' ') {
    invariant _rest.remaining() == if start > rest.size { [] } else { rest[start..].parts(' ') }

    if word.any(letter => letter is 'a'..='z') { break }
    if start == 0 or word.any(letter => letter is 'A'..='Z') {
      words += 1
      if not @is_stray(word, rest, start) { (words_within, length) = (words, start + word.size) }
    }

    start += word.size + 1
  }

  if words_within < 3 { return none }
  find_outer_closing(rest[..length], is_in_single: @open_singles > 0) else length
}

// A lone I or A after a closing quote or bracket is likely an ordinary one, as in `"GO," I said`,
// so it's never a passage's last word. `word` begins at `start` in `rest`.
fn Writer.is_stray(self, word: [u8], rest: [u8], start: Size) -> Bool {
  proved require start <= rest.size

  is_lone = word.first() is some('I' | 'A') and word.count(quotes.is_in_word) == 1
  if not is_lone or start < 2 { return false }
  after_capital = Nesting { ..@nesting(), last: 'A', is_at_word_start: false }
  rest[start - 2] == ')' or after_capital.closes_at(rest, start - 2)
}

// A quote or a bracket that opened before a passage closes after it. This finds the first such mark
// that comes after all of the capitals.
fn find_outer_closing(passage: [u8], is_in_single: Bool) -> Size? {
  claim if result is some(at) { passage.get(at) is some(')' | '"' | '\'') }

  var brackets = 0, doubles = 0, singles = 0, found: Size? = none
  for at, mark in passage {
    role = quotes.likely_role(mark, passage[..at].last() else 'A', passage[at + 1..])
    match (mark, role) {
      ('A'..='Z', _) => found = none
      ('(', _) => brackets += 1
      (')', _) if brackets > 0 => brackets -= 1
      ('"', :opening) => doubles += 1
      ('"', _) if doubles > 0 => doubles -= 1
      ('\'', :opening) => singles += 1
      ('\'', :closing) if singles > 0 => singles -= 1
      ('\'', :closing) if is_in_single and found is none => found = at
      (')' | '"', _) if found is none => found = at
      else => {}
    }
  }

  found
}
