// What each member says. A "#" stands for the name of a proposal.
import ./measures { Proposal }
import ./prose { works_named }
import ./members { Member }
import ./opinions { Secret }

pub fn confession(member: Member, secret: Secret) -> Text {
  line = if secret.is_fond { fondness(member) } else { misgiving(member) }
  line.replace("#", "the {secret.measure.title}")
}

pub fn protest(member: Member, preferred: Proposal) -> Text {
  name = if preferred is :nothing { "doing nothing" } else { works_named(preferred.measures()) }
  outcry(member).replace("#", name)
}

table fondness(member: Member) -> Str {
  :agda => "I’ve seen the drawings for #. Lovely joints. I wept."
  :bram => "I dreamed about #, and my late wife was there, nodding."
  :cleo => "I may have a small investment in #."
  :dov  => "I put # to the mushrooms. They raised no objection."
  :esme => "They’d need a very large cake for #, wouldn’t they?"
  :fitz => "I have already written the ode to #. It would be a waste."
  :gwen => "Don’t spread it about, but I’ve gone soft on #."
  :hob  => "Guess whose cousin gets the haulage for #."
  :ines => "Three mothers have asked me for #. I listen to mothers."
}

table misgiving(member: Member) -> Str {
  :agda => "Whoever planned # has never met a plumb line."
  :bram => "We managed without # in my day."
  :cleo => "I’ve costed #. Then I had to lie down."
  :dov  => "All that fuss over # would upset the spores."
  :esme => "My sister is all for #. So that settles that."
  :fitz => "Nothing rhymes with #. Nothing decent."
  :gwen => "I get a feeling in my knee about #. The bad knee."
  :hob  => "And who’d be carrying it all, for #? Me."
  :ines => "I can tell you now who’ll break a leg on #."
}

table outcry(member: Member) -> Str {
  :agda => "This paper’s out of true. The room was for #."
  :bram => "In my day, we’d have had a fair vote on #."
  :cleo => "I can count, Chair, and I make it a win for #."
  :dov  => "I know when I’m kept in the dark. What about #?"
  :esme => "This vote’s been cooked! We had the numbers for #."
  :fitz => "O treachery! O paperwork! Alas for #!"
  :gwen => "You led us the long way round #."
  :hob  => "We’ve been steered. Most of us were for #."
  :ines => "I wasn’t born yesterday. What became of #?"
}
