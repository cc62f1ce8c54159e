// A step's text, as it's put together from the original and the notes that go in brackets.

// `text` is all of `original`, in order, with nothing put in but some " (…)".
pub spec fn is_annotated(text: [u8], original: [u8]) -> Bool {
  decreases text.size

  last = text.last() else return original.size == 0
  is_copied =
    original.last() == last and is_annotated(text[..text.size - 1], original[..original.size - 1])
  is_copied
    or (last == ')' and any open in 0..text.size - 2 {
      text[open] == ' ' and text[open + 1] == '(' and is_annotated(text[..open], original)
    })
}

// `at` is an offset in the original.
pub data Note { at: Size, text: Text }

// The notes have to be in order.
pub fn insert_notes(original: Str, notes: [Note]) -> Text {
  claim is_annotated(result, original)
  claim if notes.is_empty() { result == original }

  var text = "", copied = 0
  for note in notes {
    // The text so far is the original up to the last note, with brackets put in.
    invariant 0 <= copied <= original.size and is_annotated(text, original[..copied])

    words = original[copied..note.at]
    proof copying_keeps(text, original[..copied], words)
    text.add(words)
    text.add(" ({note.text})")
    copied = note.at
  }

  proof copying_keeps(text, original[..copied], original[copied..])
  text + original[copied..]
}

expect insert_notes("Add salt, ham.", [Note { at: 8, text: "1 g" }]) == "Add salt (1 g), ham."

proof fn copying_keeps(text: [u8], original: [u8], words: [u8]) {
  require is_annotated(text, original)
  claim is_annotated(text + words, original + words)

  if words.size > 0 {
    spec front = words[..words.size - 1]
    copying_keeps(text, original, front)
  }
}
