// Three or more words in capitals are marked as one passage. These guess where it ends, with the
// help of the guesses at quotes. `rest` is the text after the passage's first capital, and
// `nesting` is the place where `rest` begins.
import ./quotes { Nesting }

// How much of `rest` belongs to the passage, or none if no passage starts here.
pub fn length_in(rest: [u8], nesting: Nesting) -> Size? {
  proved require nesting.has_room()
  claim if result is some(size) {
    size == rest.size or rest.get(size) is some(' ' | ')' | '"' | '\'')
  }

  var words = 0, words_within = 0, length = 0, start = 0
  for word in rest.split(' ') {
    invariant _rest.remaining() == if start > rest.size { [] } else { rest[start..].parts(' ') }

    if word.any(letter => letter is 'a'..='z') { break }
    if start == 0 or word.any(letter => letter is 'A'..='Z') {
      words += 1
      if not is_stray(word, start, rest, nesting) {
        (words_within, length) = (words, start + word.size)
      }
    }

    start += word.size + 1
  }

  if words_within < 3 { return none }
  find_outer_closing(rest[..length], nesting) else length
}

// A lone I or A after a closing quote or bracket is likely an ordinary one, as in `"GO," I said`,
// so it's never a passage's last word. `word` begins at `start` in `rest`.
fn is_stray(word: [u8], start: Size, rest: [u8], nesting: Nesting) -> Bool {
  proved require start <= rest.size and nesting.has_room()

  is_lone = word.first() is some('I' | 'A') and word.count(quotes.is_in_word) == 1
  if not is_lone or start < 2 { return false }
  rest[start - 2] == ')' or nesting.closes_at(rest, start - 2)
}

// A quote or a bracket that opened before a passage closes after it. This finds the first such mark
// that comes after all of the capitals.
//
// It doesn't count with a Nesting, since it asks something else: whether a mark has a partner
// inside the passage. So it counts from zero, counts brackets too, and judges each mark by its
// neighbors alone. The answers can differ. In `GO ON IN"`, the mark closes no quote, but it has no
// partner, so the passage still ends before it.
fn find_outer_closing(passage: [u8], nesting: Nesting) -> Size? {
  claim if result is some(at) { passage.get(at) is some(')' | '"' | '\'') }

  var brackets = 0, doubles = 0, singles = 0, found: Size? = none
  for at, mark in passage {
    role = quotes.likely_role(mark, passage[..at].last() else nesting.last, passage[at + 1..])
    match (mark, role) {
      ('A'..='Z', _) => found = none
      ('(', _) => brackets += 1
      (')', _) if brackets > 0 => brackets -= 1
      ('"', :opening) => doubles += 1
      ('"', _) if doubles > 0 => doubles -= 1
      ('\'', :opening) => singles += 1
      ('\'', :closing) if singles > 0 => singles -= 1
      ('\'', :closing) if nesting.singles > 0 and found is none => found = at
      (')' | '"', _) if found is none => found = at
      else => {}
    }
  }

  found
}
