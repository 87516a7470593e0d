// No word is lost to a line break other than LF.
import random
import ./helpers { read }
import ./reading { read_sentences }

// The lines of a list or a drawing, whose sentences have one or two words.
fn short_sentences(edit rng: random.Rng, is_list: Bool) -> List<Text> {
  var lines = List<Text>()
  for sentence in 0..rng.between(2, 5) {
    if sentence > 0 {
      lines.push(if is_list { "" } else { "===" })
    }

    if rng.chance(0.3) { lines.push("# note") }
    if is_list and rng.chance(0.3) { lines.push("1-2\txy\t_\t_") }

    has_arc = rng.chance(0.4)
    if is_list {
      lines.push("1\tx\t0\t")
      if has_arc { lines.push("2\ty\t1\ta") }
    } else {
      lines.append(if has_arc { ["+a+", "| v", "x y"] } else { ["x"] })
    }
  }

  lines
}

fn word_count(file: Str) -> Int {
  read_sentences(file).sum(sentence => sentence.tree.words.size)
}

test "whatever ends some of its lines, a file gives all its words or is refused" (seed: u32) {
  var rng = random.new(seed)
  for odd_ending in ["\r\n", "\r", "\u{b}", "\u{c}", "\u{85}", "\u{2028}", "\u{2029}"] {
    lines = short_sentences(edit rng, is_list: rng.chance(0.7))
    count = word_count(lines.join("\n"))
    for start in 0..lines.size {
      for end in start + 2..=lines.size {
        file = [
          lines[..start].join("\n"),
          lines[start..end].join(odd_ending),
          lines[end..].join("\n"),
        ]
        found = word_count(file.join("\n")) catch _ { continue }
        expect found == count
      }
    }
  }
}

test "a word can't hide after a lone CR, in a skipped line or in fields that aren't used" {
  message = "another word starts after U+000D here, so end the line with LF"
  expect read(["1-2;du;_;_\r{each("1", `"1"`)};de;0;\r2;le;1;det\r\r# b", "1;Go;0;"])
    == "1:10: {message}"
  expect read(["1;a;0;", "2;b;1;x\r\r1;c;0;\r\r1;d;0;"]) == "2:7: {message}"
}

test "a line break that hides no word is still ignored there" {
  expect read(["1-2;a\rb;_;_\r", "1;x;a\u{2028}b;_\r;_;_;0;_;_;c\r2"]) == "x"
}
