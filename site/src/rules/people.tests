import ./fixtures { adult }

// Each row has the ways in which one word of a name may be typed.
const spellings: List<List<Text>> = [
  ["Léa", "LEA", "Le\u{301}a"],
  ["Leo", "leo", "Léo"],
  ["D’Amico", "D'Amico", "damico"],
  ["Weiß", "WEISS", "Weiss"],
  ["Işık", "IŞIK", "Isik"],
  ["Søren", "SØREN", "Soren"],
  ["Анна", "АННА", "\u{200e}Анна"],
  ["王", "王", "王\u{200b}"],
]

const gaps: List<Text> = [" ", "  ", "\u{a0}", "\t", "-", ", ", ". "]

type Word = Int where 0 <= it < 8
type Spelling = Int where 0 <= it < 3
type Gap = Int where 0 <= it < 7
data Typing { spelling: Spelling, gap: Gap, place: u8 }

fn typed(words: [(Word, Typing)]) -> Guest {
  name = words
    .sorted_by(((_, how)) => how.place)
    .map(((word, how)) => spellings[word][how.spelling] + gaps[how.gap])
    .join("")
  Guest { ..adult(1, "2027-02-01", "2027-02-05"), name }
}

test "a person is the same however their name is typed" (
  first: (Word, Typing, Typing),
  others: List<(Word, Typing, Typing)>,
) {
  words = others + [first]
  expect is_double_stay(typed(words.map(it => (it.0, it.1))), typed(words.map(it => (it.0, it.2))))
}

test "names with different words are different people's" (
  one: (Word, Typing),
  other: (Word, Typing),
  shared: List<(Word, Typing)>,
) {
  expect is_double_stay(typed(shared + [one]), typed(shared + [other])) == (one.0 == other.0)
  expect not is_double_stay(typed(shared + [one]), typed(shared + [one, other]))
}
