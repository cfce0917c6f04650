// Respells the words that a generated schedule chooses for itself, in other alphabets.
import unicode

// Each has eleven letters in a row from `first`, all one column wide.
pub table Alphabet | first: u32 | is_right_to_left: Bool {
  greek            | 0x3b1      | false
  devanagari       | 0x915      | false
  hebrew           | 0x5d0      | true
  arabic           | 0x62a      | true
  arabic_forms     | 0xfe8f     | true
  syriac           | 0x712      | true
  thaana           | 0x780      | true
  nko              | 0x7ca      | true
  phoenician       | 0x10900    | true
  adlam            | 0x1e922    | true
}

const own_words = [
  "M", "D", "Maria", "David", "birthday", "holiday", "school", "regular", "winter", "spring",
  "summer",
]

// An alphabet for each of those words. A mixed word has only its last letter in that alphabet.
pub data Spelling { alphabets: [Alphabet; 11], is_mixed: Bool }

// Each word keeps its width. One that's now right-to-left gets `mark` on both sides.
pub fn Spelling.respell(self, text: Str, mark: Str = "") -> Text {
  var respelled = ""
  for run in text.char_list().chunks_by(char => unicode.is_letter(char)) {
    word = run.map(char => "{char}").join("")
    at = own_words.find(word) else {
      respelled.add(word)
      continue
    }

    alphabet = @alphabets[at]
    letter = Char.of(alphabet.first + u32(at)) else panic("it's a letter")
    kept = if @is_mixed { word.size - 1 } else { 0 }
    side = if alphabet.is_right_to_left { mark } else { "" }
    respelled.add("{side}{word[..kept]}{"{letter}".repeat(word.size - kept)}{side}")
  }

  respelled
}
