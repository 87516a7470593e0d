// The reasons why a drawing or a word list is refused, and where.

// Both count from 1, and the column is one on the screen, so a wide character takes two.
pub data Place { line: Int, column: Int }

pub data Refusal { place: Place, fault: Fault }

pub type Fault =
  | tab
  | unprintable(Char)
  | control_in_comment(Char)
  | stray_text(Text)
  | open_bar
  | gap_in_bar
  | junction
  | loose_stem
  | broken_stem
  | two_labels(Text, Text)
  | line_in_label(Text)
  | loose_symbol(Text)
  | bad_tag
  | tag_in_use(Text)
  | tag_never_left(Text)
  | tag_never_resumed(Text)
  | not_a_foot
  | foot_on_no_word
  | no_arrow
  | two_arrows
  | no_label
  | two_parents(word: Text, first: Text, second: Text)
  | two_roots(Text, Text)
  | cycle(List<Text>)
  | bad_root_mark
  | root_has_parent(word: Text, parent: Text)
  | no_sentence
  | field_count(Int)
  | hidden_line(Char)
  | out_of_order(expected: Int)
  | bad_head
  | bad_word(Text)
  | bad_label(Text)

pub fn Fault.message(self) -> Text {
  match self {
    :tab => "a tab has no fixed width, so use spaces"
    :unprintable(c) => "{code_of(c)} can't stand by itself in a drawing"
    :control_in_comment(c) => "a comment can't have {code_of(c)} in it"
    :stray_text(text) => "\"{text}\" isn't part of an arc"
    :open_bar => "the arc that starts here has no right end"
    :gap_in_bar => "this arc has a gap in it"
    :junction => "arcs can't join here: each needs two corners and two stems of its own"
    :loose_stem => "this stem doesn't come down from the corner of an arc"
    :broken_stem => "the stem above doesn't go on here: it has to run straight down to its word"
    :two_labels(first, second) => "this arc has two labels, \"{first}\" and \"{second}\""
    :line_in_label(text) => "\"{text}\" isn't just a label: draw its bar with - or ─"
    :loose_symbol(text) => "\"{text}\" starts or ends with a symbol that could be part of its bar"
    :bad_tag => "a tag is a number or a word in brackets, such as [1]"
    :tag_in_use(name) => "another unfinished arc already has the tag [{name}]"
    :tag_never_left(name) => "no unfinished arc on an earlier line has the tag [{name}]"
    :tag_never_resumed(name) => "no later line continues the arc with the tag [{name}]"
    :not_a_foot =>
      "only | and v belong in the row above the words, and a blank line goes below them"
    :foot_on_no_word => "it isn't clear which word this stem stands on"
    :no_arrow => "this arc needs an arrowhead (v) above the word that depends on the other"
    :two_arrows => "this arc has an arrowhead at both ends"
    :no_label => "this arc has no label"
    :two_parents(word, first, second) => "\"{word}\" has two parents, \"{first}\" and \"{second}\""
    :two_roots(first, second) =>
      "neither \"{first}\" nor \"{second}\" has a parent, but only one word can be the root"
    :cycle(words) => "the arcs form a cycle: {words.join(" -> ")}"
    :bad_root_mark => "\"root\" needs exactly one stem right below it"
    :root_has_parent(word, parent) =>
      "\"{word}\" is marked as the root, but depends on \"{parent}\""
    :no_sentence => "there is no sentence in this file"
    :field_count(count) => "a word needs 4 or 10 fields, divided by tabs, but this line has {count}"
    :hidden_line(c) => "another word starts after {code_of(c)} here, so end the line with LF"
    :out_of_order(expected) => "this should be word number {expected}"
    :bad_head => "a head is 0 or the number of a word in this sentence"
    :bad_word(text) => "no drawing could hold the word \"{text}\""
    :bad_label(text) => "no drawing could hold the label \"{text}\""
  }
}

fn code_of(c: Char) -> Text { "U+{Int(c).hex(4).upper_ascii()}" }
