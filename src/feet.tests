// Names the word under each foot, with a v before it for an arrow, or else says why it's refused.
fn feet_in(feet_row: Str, words_row: Str, stems: [Size]) -> Text {
  words = read_words(Row(2, words_row) catch _ { panic("the words are printable") })
  feet = read_feet(Row(1, feet_row), Set.of(stems), words) catch refusal {
    return "{refusal.place.column} {refusal.fault}"
  }

  feet.values()
    .map(foot => "{if foot.is_arrow { "v " } else { "" }}{words[foot.word].text}")
    .join(", ")
}

test "a foot stands on any column of its word" {
  expect feet_in("v | | ▼", "the dog", [0, 2, 4, 6]) == "v the, the, dog, v dog"
  expect feet_in(" v   |", "猫 が寝", [1, 5]) == "v 猫, が寝"
}

test "feet that touch can overhang a short word" {
  expect feet_in("|v|| v", " I   a", [0, 1, 2, 3, 5]) == "I, v I, I, I, v a"
}

test "a foot that's over no word, or could be either of two, is refused" {
  expect feet_in("   v", "the dog", [3]) == "4 foot_on_no_word"
  expect feet_in("        v", "the dog", [8]) == "9 foot_on_no_word"
  expect feet_in("  |v|", "the dog", [2, 3, 4]) == "4 foot_on_no_word"
}

test "the feet have to match the stems" {
  expect feet_in("v", "the dog", [0, 4]) == "5 broken_stem"
  expect feet_in("v   |", "the dog", [0]) == "5 loose_stem"
  expect feet_in("+-a-+", "the dog", []) == "1 not_a_foot"
}
