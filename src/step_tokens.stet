// The tokens that a step is read by, which spare its readers some of the ways to spell one thing.
import ./clocks { join_clocks }
import ./leaving_out { respell_leaving_out }
import ./stops { is_time_stop, is_unit_stop }
import ./temperatures { ends_after_temperature, may_be_celsius }
import ./tokens { Token, remove_dropped, tokenize }
import ./vocabulary { Vocabulary }

// A unit's full stop is a part of that unit's token, "a further" is one token for "another", "2:30"
// is one, and "other than" is "apart from".
pub fn tokenize_step(vocabulary: Vocabulary, sentence: Str) -> List<Token> {
  var tokens = tokenize(sentence)
  for at in 1..tokens.size {
    // "(Heat to 180C. The ham goes in.)" is one step, but it has no cups of ham.
    if ends_after_temperature(sentence, tokens, at) and may_be_celsius(tokens, at - 1) {
      tokens[at - 1].key = "°"
    }

    is_further = tokens[at].key == "further" and tokens[at - 1].key == "a"
    if is_further { tokens[at - 1].key = "another" }
    if is_further or is_part_of_unit(vocabulary, sentence, tokens, at) {
      tokens[at - 1].end = tokens[at].end
      tokens[at].mark_dropped()
    }
  }

  remove_dropped(edit tokens)
  if sentence.has(':') { join_clocks(vocabulary, edit tokens) }
  respell_leaving_out(vocabulary, tokens)
}

// The timers need to see the stop of "1 hr. 10 min before the end".
fn is_part_of_unit(vocabulary: Vocabulary, sentence: Str, tokens: [Token], at: Size) -> Bool {
  is_unit_stop(vocabulary, sentence, tokens, at)
    and tokens.get(at + 1) is some(next)
    and not (next.kind is :numeral and is_time_stop(vocabulary, tokens, at))
}
