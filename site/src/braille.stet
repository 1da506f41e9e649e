// Turns print into uncontracted Unified English Braille.
import ./passages
import ./proofreader
import ./quotes { Nesting }
import ./signs { Dots }

// `print` is the character that this cell completes. Indicators and prefixes have none.
pub data Cell { dots: Dots, print: u8? = none }

// The print that these cells stand for.
pub fn print_of(cells: [Cell]) -> List<u8> { cells.filter_map(cell => cell.print) }

pub fn has_sign(character: u8) -> Bool {
  claim result
    == (character is 'a'..='z' | 'A'..='Z' | '0'..='9' or ` .,;:!?'"-()+=*@&$/#%`.has(character))

  signs.root_of(character) is not none
}

// Returns none if any character has no sign, so that nothing is ever silently left out.
pub fn transcribe(text: [u8]) -> List<Cell>? {
  claim (result is not none) == text.all(has_sign)
  claim if result is some(cells) { print_of(cells) == text and proofreader.approves(cells) }

  var writer = Writer {}
  for at, character in text {
    // The cells so far read back as the text so far.
    invariant writer.is_ready_for(text.get(at)) and print_of(writer.cells) == text[..at]

    // A passage that's open ends before the text does.
    invariant if writer.capitals == :passage { writer.after_passage < text.size - at }

    if not has_sign(character) { return none }
    writer.write(character, text[at + 1..])
  }

  writer.cells
}

// How far the last capital indicator reaches.
type Capitals = off | word | passage

// A passage of capitals ends when only `after_passage` characters are left to write.
// `two_cell_quotes` are the innermost of the double quotes that are open.
type Writer {
  cells: List<Cell> = [],
  nesting: Nesting = Nesting(),
  capitals: Capitals = :off,
  after_passage: Size = 0,
  two_cell_quotes: Size = 0,
  is_in_number: Bool = false,
}

// The proofreader has found no mistake so far, and will read the next cell as the writer expects.
// `next` is the next character to write, which keeps any promise that the cells have made.
spec fn Writer.is_understood(self, next: u8?) -> Bool { @is_understood_after(' ', next) }

spec fn Writer.is_understood_after(self, prefix: Char, next: u8?) -> Bool {
  case: proofreader.Case = match @capitals {
    :off => :lower
    :word => :upper_word
    :passage => :upper_passage
  }

  proofreader.keeps(@promise(), next)
    and proofreader.context_after(@cells) == proofreader.Context {
      prefix,
      last: @nesting.last,
      case,
      promise: @promise(),
      open_quotes: @nesting.doubles,
      two_cell_quotes: @two_cell_quotes,
      open_singles: @nesting.singles,
      is_in_number: @is_in_number,
      is_at_word_start: @nesting.is_at_word_start,
    }
}

spec fn Writer.promise(self) -> proofreader.Promise { proofreader.context_after(@cells).promise }

// Between two characters, a promise is only left open if it can be kept with no more indicators.
spec fn Writer.is_ready_for(self, next: u8?) -> Bool {
  if not @is_understood(next) { return false }
  if @nesting.is_at_word_start and (@is_in_number or quotes.is_in_word(@nesting.last)) {
    return false
  }

  match @promise() {
    :nothing => true
    :word_end => not @nesting.is_at_word_start
    :capital => @capitals == :word and not @is_in_number
    :digit => @is_in_number
    :no_digit => @nesting.last == '.'
      and @capitals != :word
      and not @is_in_number
      and not @nesting.is_at_word_start
    else => false
  }
}

// The writer has added just this character since `before`, and can go on with `next`.
spec fn Writer.has_added(self, character: u8, before: Writer, next: u8?) -> Bool {
  @is_ready_for(next) and print_of(@cells) == print_of(before.cells) + [character]
}

// A passage that's open will close within `rest`, and not between a point and its digit.
spec fn Writer.closes_within(self, rest: [u8]) -> Bool {
  @capitals != :passage
    or (@after_passage <= rest.size and rest.get(rest.size - @after_passage) is not some('0'..='9'))
}

// `rest` is the text after this character.
fn Writer.write(edit self, character: u8, rest: [u8]) {
  proved require @is_ready_for(character) and @closes_within(rest) and has_sign(character)
  claim @has_added(character, old self, rest.first()) and @closes_within(rest)
  claim if @capitals == :passage { @after_passage < rest.size }

  match character {
    'a'..='z' => @write_small_letter(character)
    'A'..='Z' => @write_capital(character, rest)
    '0'..='9' => @write_in_number(character)
    '.' if @is_after_lead_in() and rest.first() is some('0'..='9') => @write_in_number(character)
    '.' | ',' if @is_in_number => @write_in_number(character)
    '"' | '\'' => @write_quote(character, rest)
    else => @write_symbol(character, rest)
  }

  if @capitals == :passage and rest.size <= @after_passage { @end_capitals() }
}

// What has been written leads up to something, as "$" or "x=" does, and doesn't end anything.
fn Writer.is_after_lead_in(self) -> Bool {
  @nesting.is_at_word_start
    or @nesting.last is ',' | ';' | ':' | '+' | '=' | '*' | '@' | '&' | '$' | '/' | '#'
}

fn Writer.write_small_letter(edit self, letter: u8) {
  proved require @is_ready_for(letter) and letter is 'a'..='z'
  claim @has_added(letter, old self, none)

  if @capitals != :off { @end_capitals() }

  // Straight after a number, "a" to "j" would be read as more digits.
  if @is_in_number and letter <= 'j' { put(edit @cells, signs.grade_one) }
  put_root(edit @cells, letter)
  @nesting.pass_over(letter)
  @is_in_number = false
}

fn Writer.write_capital(edit self, letter: u8, rest: [u8]) {
  proved require @is_ready_for(letter) and @closes_within(rest) and letter is 'A'..='Z'
  claim @has_added(letter, old self, rest.first()) and @closes_within(rest)

  if @capitals == :off { @begin_capitals(letter, rest) }

  // Inside a passage, there's no capital indicator to end a number.
  if @is_in_number and letter <= 'J' { put(edit @cells, signs.grade_one) }
  put_root(edit @cells, letter)
  @nesting.pass_over(letter)
  @is_in_number = false
}

// One indicator makes a capital of a letter, two of a word, and three of a passage.
fn Writer.begin_capitals(edit self, letter: u8, rest: [u8]) {
  proved require @is_ready_for(letter) and letter is 'A'..='Z' and @capitals == :off
  claim @is_understood_after(signs.capital, letter) and not @is_in_number and @closes_within(rest)
  claim match @capitals {
    :off => @promise() is :nothing | :no_digit
    :word => @promise() == :two_capitals and rest.first() is some('A'..='Z')
    :passage => @promise() == :capital
  }

  claim print_of(@cells) == print_of(old @cells)

  var after_letter = copy @nesting
  after_letter.pass_over(letter)
  if @nesting.last is not 'a'..='z' and passages.length_in(rest, after_letter) is some(length) {
    (@capitals, @after_passage) = (:passage, rest.size - length)
  } else if rest.first() is some('A'..='Z') {
    @capitals = :word
  }

  put(edit @cells, signs.capital)
  if @capitals != :off { put(edit @cells, signs.capital) }
  if @capitals == :passage { put(edit @cells, signs.capital) }
  @is_in_number = false
}

fn Writer.end_capitals(edit self) {
  proved require @is_understood(none) and @capitals != :off
  proved require @capitals == :passage or @promise() == :nothing
  claim @is_understood(if old @capitals == :word { 'a' } else { none })
  claim print_of(@cells) == print_of(old @cells)

  put(edit @cells, signs.capital)
  put(edit @cells, '⠄')
  (@capitals, @is_in_number) = (:off, false)
}

fn Writer.write_in_number(edit self, character: u8) {
  proved require @is_ready_for(character)
  proved require character is '0'..='9'
    or (character is '.' | ',' and @is_in_number)
    or (character == '.' and @is_after_lead_in())
  claim @has_added(
    character,
    old self,
    if character == '.' and not (old @is_in_number) { '0' } else { none },
  )

  if not @is_in_number { put(edit @cells, signs.numeric) }
  put_root(edit @cells, character)
  if @capitals == :word { @capitals = :off }
  @nesting.pass_over(character)
  @is_in_number = true
}

fn Writer.write_quote(edit self, mark: u8, rest: [u8]) {
  proved require @is_ready_for(mark) and mark is '"' | '\''
  claim @has_added(mark, old self, rest.first())

  role = @nesting.role_of(mark, rest)
  if role is not some(:opening | :closing) { return @write_symbol(mark, rest) }
  opens = role == :opening
  if mark == '\'' {
    put(edit @cells, signs.single_quote)
  } else if @two_cell_quotes > 0 or (opens and not @nesting.is_at_word_start) {
    // Partway through a word, the one cell would be read as a question mark.
    put(edit @cells, signs.double_quote)
    @two_cell_quotes += if opens { 1 } else { -1 }
  }

  put(edit @cells, if opens { '⠦' } else { '⠴' }, print: mark)
  if @capitals == :word { @capitals = :off }
  @nesting.pass_over(mark, role: role)
  @is_in_number = false
}

fn Writer.write_symbol(edit self, symbol: u8, rest: [u8]) {
  proved require @is_ready_for(symbol) and has_sign(symbol)
  proved require symbol is not 'a'..='z' | 'A'..='Z' | '0'..='9'
  proved require not (@is_in_number and symbol is '.' | ',')
  proved require symbol != '"' or not (@nesting.doubles > 0 or @nesting.is_at_word_start)
  proved require not (symbol == '.' and @is_after_lead_in() and rest.first() is some('0'..='9'))
  claim @has_added(symbol, old self, rest.first())

  // At the start of a word, a bare question mark would be read as an opening quote.
  if symbol == '?' and @nesting.is_at_word_start { put(edit @cells, signs.grade_one) }
  if signs.prefix_of(symbol) is some(prefix) { put(edit @cells, prefix) }
  put_root(edit @cells, symbol)
  if @capitals == :word { @capitals = :off }
  @nesting.pass_over(symbol)
  @is_in_number = false
}

fn put_root(edit cells: List<Cell>, character: u8) {
  proved require has_sign(character)

  root = signs.root_of(character) else panic("transcribe only writes characters that have signs")
  put(edit cells, root, print: character)
}

fn put(edit cells: List<Cell>, dots: Dots, print: u8? = none) {
  claim proofreader.context_after(cells)
    == proofreader.context_after(old cells).after(Cell { dots, print })

  cells.push(Cell { dots, print })
}
