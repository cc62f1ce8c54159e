// Settles whether "stir the cheese into the sauce, reserving 20 g" keeps back cheese. It does if a
// later step asks for the rest of the cheese, and none had gone in before.
import ./catalog { IngredientId }
import ./mentions { Mention }
import ./portion { Portion, Stretch }

// Words later in a sentence that may keep back some of its first ingredient. They only become a
// part of that one's lead once they're settled.
pub data LateKeeping {
  subject: Size,     // the mention's position among its step's
  portion: Portion,  // what would then go in
  words: Stretch,
}

// What the steps so far have done with an ingredient.
type Past =
  | named    // "grate the cheese"
  | grouped  // "add everything", which an "except" may yet undo
  | used     // "add the cheese" or "half the cheese"

type Keeper {
  // The last step that asks for it as "the reserved", if true, or as "the remaining".
  last_asked: Map<(IngredientId, Bool), Size> = Map(),
  pasts: Map<IngredientId, Past> = Map(),
}

// `by_step` has each step's late words. Any mention that's only the amount that's kept back is
// dropped.
pub fn settle_keeping(
  take mentions: List<Mention>,
  by_step: Map<Size, LateKeeping>,
) -> List<Mention> {
  if by_step.is_empty() { return mentions }

  var keeper = Keeper {}
  for mention in mentions {
    if mention.target is not :listed(_) or not mention.asks_for_rest() { continue }
    for id in mention.likeliest() {
      keeper.last_asked[(id, mention.lead.is_reserved)] = mention.step
    }
  }

  var settled = List<Mention>()
  for chunk in mentions.chunks_by(mention => mention.step) {
    var step = copy chunk
    if by_step.get(chunk[0].step) is some(late) { keeper.settle(edit step, late) }
    for mention in step { keeper.note(mention) }
    settled.append(step)
  }

  settled
}

fn Keeper.settle(self, edit step: List<Mention>, late: LateKeeping) {
  // After "all but", the words are about this ingredient even if they don't change its portion.
  first = late.subject
  if step[first].lead.keeps_back() { step[first].lead.keeping = :after_name(late.words) }

  subject = step[first]
  if not @is_asked_for(subject) or not @has_some_to_keep(subject, late) { return }

  // If it's only got ready, and both parts are asked for, the reserved part is set aside here.
  is_got_ready = subject.context.is_alone and subject.cue is :preparing | :combining
  if is_got_ready and @is_asked_as(subject, true) and @is_asked_as(subject, false) { return }

  // In "into the pasta, reserving 20 g", the nearer name keeps it if that's asked for too.
  if edit step.first_where(mention => mention.end == late.words.start) is some(nearer)
      and nearer.lead.keeps_back() {
    if @is_asked_for(nearer) { return }
    nearer.lead.portion = :plain
    nearer.lead.keeping = none
  }

  step[first].lead.portion = late.portion
  step[first].lead.keeping = :after_name(late.words)
  step.retain(mention => mention.end <= late.words.start or mention.end > late.words.end)
}

fn Keeper.is_asked_for(self, mention: Mention) -> Bool {
  @is_asked_as(mention, true) or @is_asked_as(mention, false)
}

fn Keeper.is_asked_as(self, mention: Mention, is_reserved: Bool) -> Bool {
  mention.likeliest()
    .any(id => @last_asked.get((id, is_reserved)) is some(step) and step > mention.step)
}

// A plain name means what's in the pan once any has gone in. And a step that only prepared it can't
// leave an unknown amount to this one.
fn Keeper.has_some_to_keep(self, mention: Mention, late: LateKeeping) -> Bool {
  mention.target is :listed(_)
    and (mention.lead.is_rest or mention.likeliest().all(id => match @pasts.get(id) {
      none => true
      some(:named) => late.portion is not :vague
      some(:grouped | :used) => false
    }))
}

fn Keeper.note(edit self, mention: Mention) {
  is_used = mention.puts_in() or mention.lead.portion is not :plain
  for id in mention.likeliest() {
    past = @pasts.get(id)
    if mention.cue is :holding and past == :grouped {
      _ = @pasts.swap_remove(id)
    } else if mention.goes_into_food() and past is none | some(:named) {
      @pasts[id] = if not is_used {
        :named
      } else if mention.target is :listed(_) {
        :used
      } else {
        :grouped
      }
    }
  }
}
