// What each member says. A "#" stands for the name of a proposal.
import ./members { Member }
import ./opinions { Secret }

pub fn confession(member: Member, secret: Secret) -> Text {
  line = if secret.is_fond { fondness(member) } else { misgiving(member) }
  line.replace("#", "the {secret.measure.title}")
}

table fondness(member: Member) -> Str {
  :agda => "I’ve seen the drawings for #. Lovely joints. I wept."
  :bram => "I dreamed about #, and my late wife was there, nodding."
  :cleo => "I may have a small investment in #."
  :dov  => "I put # to the mushrooms. They raised no objection."
  :esme => "They’d need a very large cake for #, wouldn’t they?"
  :fitz => "I have already written the ode to #. It would be a waste."
  :gwen => "Don’t spread it about, but I’ve gone soft on #."
  :hob  => "Guess whose cousin gets the haulage for #."
  :ines => "Three mothers have asked me for #. I listen to mothers."
}

table misgiving(member: Member) -> Str {
  :agda => "Whoever planned # has never met a plumb line."
  :bram => "We managed without # in my day."
  :cleo => "I’ve costed #. Then I had to lie down."
  :dov  => "All that fuss over # would upset the spores."
  :esme => "My sister is all for #. So that settles that."
  :fitz => "Nothing rhymes with #. Nothing decent."
  :gwen => "I get a feeling in my knee about #. The bad knee."
  :hob  => "And who’d be carrying it all, for #? Me."
  :ines => "I can tell you now who’ll break a leg on #."
}
