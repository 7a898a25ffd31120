// A name may be typed once from a booking and once from a passport, which puts the surname first,
// drops the accents, and has its own way with hyphens and apostrophes. So two names are the same if
// their words can be put in orders that spell the same letters and digits.
import text_search
import unicode

pub fn is_same_name(one: Str, other: Str) -> Bool {
  claim if one == other { result }
  claim if result { letters_of(one) == letters_of(other) }

  if one == other { return true }

  // The answer mustn't depend on which name is given first.
  shared = if one < other { shared_letters(one, other) } else { shared_letters(other, one) }
  shared is not none
}

// Returns none unless the names are the same. With an optional result, the proofs needn't ask
// whether the search runs out of memory.
fn shared_letters(one: Str, other: Str) -> List<u8>? {
  claim if result is some(letters) { letters == letters_of(one) and letters == letters_of(other) }

  letters = letters_of(one)
  if letters == letters_of(other) and can_spell_alike(one, other) { letters } else { none }
}

// Names that are the same have the same key, though so do "Amy" and "May".
pub fn letters_of(name: Str) -> List<u8> { words_of(name).join("").bytes.sorted() }

fn words_of(name: Str) -> List<Text> {
  plain = text_search.fold(unicode.name_key(name))
  unicode.words(unicode.split_where(plain, is_gap).join(" ")).map(word => Text(word)).sorted()
}

// Unicode has some letters that look like an apostrophe, or like nothing at all.
fn is_gap(it: Char) -> Bool {
  if it is '\u{2b9}'..='\u{2ff}' | '\u{a78c}' or unicode.is_default_ignorable(it) { return true }
  not unicode.is_word_char(it) and unicode.category(it) != :other_number
}

// The words of each name that are still unused, and the letters that one has spelled and the other
// hasn't yet.
data Attempt { ahead: List<Text>, behind: List<Text>, lead: Text = "" }

// Returns none if this word of the name that's behind would spell something else.
fn Attempt.with_word(self, at: Int) -> Attempt? {
  word = try @behind.get(at)
  var unused = copy @behind
  unused.remove(at)
  if @lead.strip_prefix(word) is some(lead) {
    return Attempt { ahead: @ahead, behind: unused, lead }
  }

  Attempt { ahead: unused, behind: @ahead, lead: try word.strip_prefix(@lead) }
}

// A dozen words have so many orders that trying them all would freeze the page. Two such names
// have the same letters, and are taken for one person's, so that no count is restarted.
const most_tries = 20_000

// The names have the same number of letters, so any attempt that uses all the words will do.
fn can_spell_alike(one: Str, other: Str) -> Bool {
  (first, second) = (words_of(one), words_of(other))
  var attempts = Set.of([Attempt { ahead: first, behind: second }]), tries = 0
  for _ in 0..first.size + second.size {
    var longer = Set<Attempt>()
    for attempt in attempts {
      for at in 0..attempt.behind.size {
        if tries == most_tries { return true }
        tries += 1
        if attempt.with_word(at) is some(next) { _ = longer.add(next) }
      }
    }

    attempts = longer
  }

  not attempts.is_empty()
}
