// Words that say how or when something is done.

// It goes by a token's key, so it's true of "jelly" and "ravioli" too. That will do wherever an
// adverb is only a hint about the words beside it.
pub fn has_adverb_ending(key: Str) -> Bool { key.ends_with("ly") }

// These can also come between a verb and its object, as in "brush it all over with oil".
pub fn is_adverb(key: Str) -> Bool { has_adverb_ending(key) or key is "well" | "all" | "over" }

// Returns true for "now", "later" or "gradually". This one decides what a step takes, since "the
// rest jelly" isn't the rest of the milk. So it goes by the word as it's written, and knows the
// foods that end like adverbs.
pub fn is_manner(written: Str) -> Bool {
  word = written.lower_ascii()
  word is "now" | "later" or (has_adverb_ending(word) and word is not "jelly" | "belly")
}
