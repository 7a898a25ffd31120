import unicode
import ./fixtures { adult }

// Each row has the ways in which one word of a name may be typed.
const spellings: List<List<Text>> = [
  ["Léa", "LEA", "Le\u{301}a"],
  ["Leo", "leo", "Léo"],
  ["D’Amico", "D'Amico", "damico"],
  ["Weiß", "WEISS", "Weiss"],
  ["Işık", "IŞIK", "Isik"],
  ["Søren", "SØREN", "Soren"],
  ["Анна", "АННА", "\u{200e}Анна"],
  ["王", "王", "王\u{200b}"],
]

const gaps: List<Text> = [" ", "  ", "\u{a0}", "\t", "-", ", ", ". "]

type Word = Int where 0 <= it < 8
type Spelling = Int where 0 <= it < 3
type Gap = Int where 0 <= it < 7
data Typing { spelling: Spelling, gap: Gap, place: u8 }

fn typed(words: [(Word, Typing)]) -> Guest {
  name = words
    .sorted_by(((_, how)) => how.place)
    .map(((word, how)) => spellings[word][how.spelling] + gaps[how.gap])
    .join("")
  Guest { ..adult(1, "2027-02-01", "2027-02-05"), name }
}

test "a person is the same however their name is typed" (
  first: (Word, Typing, Typing),
  others: List<(Word, Typing, Typing)>,
) {
  words = others + [first]
  expect is_double_stay(typed(words.map(it => (it.0, it.1))), typed(words.map(it => (it.0, it.2))))
}

test "names with different words are different people's" (
  one: (Word, Typing),
  other: (Word, Typing),
  shared: List<(Word, Typing)>,
) {
  expect is_double_stay(typed(shared + [one]), typed(shared + [other])) == (one.0 == other.0)
  expect not is_double_stay(typed(shared + [one]), typed(shared + [one, other]))
}

fn are_one_person(one: Name, other: Name) -> Bool {
  guest = adult(1, "2027-02-01", "2027-02-05")
  is_double_stay(Guest { ..guest, name: one }, Guest { ..guest, name: other })
}

// These are every character below U+3000 that Unicode calls punctuation, a symbol, a space or a
// control, and the letters that look like an apostrophe.
const signs: List<Char> = List
    .filled_by(0x3000, code => Char.of(code) else ' ')
    .filter(
      it => unicode.category(it).label[0] is 'P' | 'S' | 'Z'
        or unicode.category(it) is :control | :format
        or it is '\u{2b9}'..='\u{2bf}' | '\u{2c8}' | '\u{2ca}' | '\u{2cb}' | '\u{2ee}'
    )
  + ['\u{a78c}']

fn sign(number: u16) -> Text { "{signs[number % signs.size]}" }

test "no sign makes a name another's, in a word or between two" {
  for it in signs {
    expect are_one_person("Luca D{it}Amico", "Damico Luca")
    expect are_one_person("Eva{it}Berg{it}", "Berg Eva")
  }
}

// A word as it's typed one time. It may be broken after its first letter, and joined to the next.
data Spacing { spelling: Spelling, place: u8, inside: u16?, after: u16? }

fn spaced(words: [(Word, Spacing)]) -> Name {
  words
    .sorted_by(((_, how)) => how.place)
    .map(((word, how)) => {
      letters = spellings[word][how.spelling]
      first = unicode.first_graphemes(letters, 1)
      first + (how.inside.map(sign) else "") + letters[first.size..] + (how.after.map(sign) else "")
    })
    .join("")
}

test "a person is the same however their name is punctuated, spaced or ordered" (
  first: (Word, Spacing, u16, Spacing),
  others: List<(Word, Spacing, u16, Spacing)>,
) {
  words = others + [first]
  apart = spaced(words.map(((word, how, gap, _)) => (word, Spacing { ..how, after: gap })))
  anyhow = spaced(words.map(((word, _, _, how)) => (word, how)))
  expect are_one_person(apart, anyhow) and are_one_person(anyhow, apart)
}

// Lists what the words spell in each of their orders.
fn readings(words: [Text]) -> List<Text> {
  if words.is_empty() { return [""] }
  var all = List<Text>()
  for at, word in words {
    all.append(readings(words[..at].list() + words[at + 1..].list()).map(rest => word + rest))
  }

  all
}

// Cuts the letters into four words at most, and writes each word forward or backward.
fn cut_up(letters: Str, cuts: [u8], flips: [Bool]) -> List<Text> {
  ends = ([0, Int(letters.size)].list() + cuts.map(it => Int(it) % letters.size)).sorted()
  List.filled_by(ends.size - 1, at => {
    word = letters.bytes[ends[at]..ends[at + 1]]
    if flips[at] { word.reversed().utf8_lossy() } else { word.utf8_lossy() }
  })
}

test "two names with the same letters are one person's just if their words can spell the same" (
  letters: [Bool; 7],
  cuts: ([u8; 3], [u8; 3]),
  flips: ([Bool; 4], [Bool; 4]),
) {
  text = letters.map(it => if it { "a" } else { "1" }).join("")
  (one, other) = (cut_up(text, cuts.0, flips.0), cut_up(text, cuts.1, flips.1).reversed())
  expect are_one_person(one.join(" "), other.join(" "))
    == readings(one).any(it => readings(other).has(it))
}

test "a vowel sign, a long mark or a number in a circle tells two names apart" {
  (one, other) = each(("राम", "रमा"), ("राम", "रम"), ("ユーリ", "ユリ"), ("Guest ①", "Guest ②"))
  expect not are_one_person(one, other)
}

test "a long name is still told from one with a word's letters in another order" {
  rest = "de los Santos y van der Berg"
  expect not are_one_person("Amy {rest}", "May {rest}")
}

// Trying every order of these words would never end.
test "a name of dozens of words is compared in good time, however they're broken up" {
  words = List.filled_by(60, at => spellings[at % 8][0])
  broken = words.map(word => {
    first = unicode.first_graphemes(word, 1)
    "{first} {word[first.size..]}"
  })

  expect are_one_person(
    words.chunks(2).map(it => it.join("")).join(" "),
    broken.reversed().join(" "),
  )
  expect are_one_person("Amy {words.join(" ")}", "May {broken.join(" ")}")
}
