import ./concessions { max_concessions }
import ./game { soundings }
import ./jar
import ./minutes { sessions }
import ./standing_orders { StandingOrder }

pub view Handbook() {
  <dl>
    <dt>"Get your way"</dt>
    <dd>
      "Each cause has four steps, and the first to finish ends your term. You have {sessions} sessions, and one proposal passes in each."
    </dd>
    <dt>"Set the order"</dt>
    <dd>
      "Proposals meet two at a time, from the top of the paper, and members vote for the one they rank higher. Majorities often go in circles, so what’s called late has the advantage. Drag a proposal, or press its handle and use the arrow keys."
    </dd>
    <dt>"Bundle, split, shelve"</dt>
    <dd>
      "A bundle passes or fails whole. Sweeten your own measure with a popular one, or chain a rival to something that its friends hate. What you shelve gets no vote, but members still know that they could have had it."
    </dd>
    <dt>"Same as last time"</dt>
    <dd>
      "From session 2, this button replaces your arrangement with the order, bundles and drawer that you last called the vote on. Each cause’s step stands in for its last one, and the comfort for the last comfort. A bundle comes split if it would have a final step or break a standing order, and under The Open Drawer, what you shelved goes to the top of the paper."
    </dd>
    <dt>"Sound people out"</dt>
    <dd>
      "The clerk’s forecast goes by what members say in public, and each of them is hiding something. You can learn {soundings} secrets a session. On the paper, a solid initial is a sure vote, and a dashed one is a guess. The expected winner is chalked onto the town."
    </dd>
    <dt>"Don’t get noticed"</dt>
    <dd>
      "If a majority preferred a member’s first choice to the winner, that member accuses you, and drops a black stone in the jar. Move on with {jar.capacity} stones or more, and you’re out. A member whose first choice passes takes their stones back. Point at the jar, or tap it, to see whose they are."
    </dd>
    <dt>"Concede a standing order"</dt>
    <dd>
      "When you’re accused, you may give up a power before you move on. That session’s accusers take back the stones that they just dropped, even from a full jar, but older stones stay. The order binds from the next session until your term ends, and can’t be taken back."
      <ul>
        for order in StandingOrder.all { <li><b>"{order.title}:"</b> " {order.cost}."</li> }
      </ul>
      "A neutral clerk chalks nothing on the town and remarks on no upset, but still shows you the members’ rankings."
    </dd>
    <dt>"The remedy fits the offense"</dt>
    <dd>
      "If anything was shelved, you’re only offered The Open Drawer. Otherwise, if the paper had a bundle, even the clerk’s, you’re only offered One Question at a Time. Otherwise you may pick any order that isn’t in force. You can concede {max_concessions} a term, but none after a final step or the last session. The minute book records what was shelved, who accused you and what you conceded."
    </dd>
    <dt>"Mind the town"</dt>
    <dd>
      "Trouble comes between sessions, and costs a household unless the right thing has been built. Either way, it changes minds."
    </dd>
  </dl>
}
