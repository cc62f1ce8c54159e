// A dictionary whose entries are runs of tokens, such as "spring onion".
import ./tokens { Token }

// It's a trie, whose root is the first node.
pub type Phrases<T: Copy> { nodes: List<Node<T>> }
type Node<T> { children: Map<Text, Size>, meaning: T? }

// `end` is the position after the phrase's last token.
pub data Found<T> { meaning: T, end: Size }

pub fn Phrases.new<T>() -> Phrases<T> {
  Phrases { nodes: [Node { children: Map(), meaning: none }] }
}

// Replaces any meaning that the phrase had.
pub fn Phrases.put(edit self, phrase: [Token], take meaning: T) {
  var node = 0
  for token in phrase {
    fresh = @nodes.size
    node = @nodes[node].children.get_or_insert(token.key, fresh)
    if node == fresh { @nodes.push(Node { children: Map(), meaning: none }) }
  }

  @nodes[node].meaning = meaning
}

pub fn Phrases.edit_meanings(edit self, change: fn(edit T)) {
  for edit node in @nodes {
    if edit node.meaning is some(meaning) { change(edit meaning) }
  }
}

// Finds the longest phrase that begins at `at`.
pub fn Phrases.find(self, tokens: [Token], at: Size) -> Found<T>? {
  var node = 0, longest: (Size, Size)? = none
  for position in at..tokens.size {
    node = @nodes[node].children.get(tokens[position].key) else break
    if @nodes[node].meaning is not none { longest = (node, position + 1) }
  }

  (found, end) = try longest
  Found { meaning: try @nodes[found].meaning, end }
}

// Looks up exactly this phrase.
pub fn Phrases.get(self, phrase: [Token]) -> T? {
  found = try @find(phrase, 0)
  if found.end == phrase.size { found.meaning } else { none }
}
