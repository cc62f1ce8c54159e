// Works out what each mention means, as far as that can be told before any amounts are counted. The
// scanner only knows the words around a mention, so these passes go by the other mentions too.
import ./catalog { Catalog }
import ./choice { narrow }
import ./keeping { settle_keeping }
import ./layout { Passage }
import ./mentions { Mention }
import ./scanner { scan }
import ./sections { assign_sections }
import ./unnamed { name_bare_moves, name_bare_portions }
import ./vocabulary { Vocabulary }

pub fn resolve_mentions(
  vocabulary: Vocabulary,
  catalog: Catalog,
  sentences: [Passage],
) -> List<Mention> {
  found = scan(vocabulary, catalog, sentences)
  var mentions = take found.mentions

  // "Half" borrows a name before that's narrowed, so the later passes treat it as any other name.
  name_bare_portions(edit mentions)

  // A step's section goes by the names that can mean only one line. Narrowing would add to those,
  // and it needs the section itself.
  assign_sections(vocabulary, catalog, sentences, edit mentions)
  for edit mention in mentions { mention.target = narrow(catalog, mention) }

  // Whether a later step asks for the same ingredient can only be told once both are narrowed.
  mentions = settle_keeping(mentions, found.late_keepings)

  // "Remove half" becomes a group of narrowed names. It comes last, or settling what's kept back
  // would take it for a use of that group.
  name_bare_moves(edit mentions)
  mentions
}
