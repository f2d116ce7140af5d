// When a standing order may be conceded, and what it then asks of the order paper.
import ./agenda { Agenda }
import ./members { Member }
import ./minutes { Minutes, sessions }
import ./standing_orders { StandingOrder }

pub const max_concessions = 2

pub fn has_conceded(history: [Minutes], order: StandingOrder) -> Bool {
  history.any(minutes => minutes.concession == order)
}

// The orders that were conceded, earliest first.
pub fn orders_after(history: [Minutes]) -> List<StandingOrder> {
  claim every order: StandingOrder { result.has(order) == has_conceded(history, order) }

  history.filter_map(minutes => minutes.concession)
}

// Whether a session's paper keeps to the orders that were conceded before it.
pub fn keeps_orders(earlier: [Minutes], agenda: Agenda) -> Bool {
  (agenda.drawer.is_empty() or not has_conceded(earlier, :open_drawer))
    and (not agenda.has_bundle() or not has_conceded(earlier, :one_question))
}

// Whether the Chair may answer a session's result with this order.
pub fn may_concede(earlier: [Minutes], minutes: Minutes, order: StandingOrder) -> Bool {
  // It takes an accusation, in a term that could go on, and there are two concessions at most.
  spec is_earned = (any member: Member { minutes.has_wronged(member) })
    and earlier.size < 5
    and not minutes.winner.includes(:dome)
    and not minutes.winner.includes(:gardens)
    and not minutes.winner.includes(:exodus)
    and earlier.count(it => it.concession is not none) < 2

  // The remedy fits the offense.
  spec fits = if minutes.agenda.drawer.size > 0 {
    order is :open_drawer
  } else if any proposal in minutes.agenda.order { proposal is :bundle(_, _) } {
    order is :one_question
  } else {
    every it in earlier { it.concession != order }
  }

  claim result == (is_earned and fits)

  if minutes.accusations().is_empty() { return false }
  if earlier.size + 1 >= sessions or minutes.winner.measures().any(it => it.is_final()) {
    return false
  }

  if earlier.count(it => it.concession is not none) >= max_concessions { return false }
  if not minutes.agenda.drawer.is_empty() { return order is :open_drawer }
  if minutes.agenda.has_bundle() { return order is :one_question }
  not has_conceded(earlier, order)
}

// What's on offer after a session, until one of them is conceded.
pub fn offers_after(earlier: [Minutes], minutes: Minutes) -> List<StandingOrder> {
  claim every order: StandingOrder {
    result.has(order) == (minutes.concession is none and may_concede(earlier, minutes, order))
  }

  if minutes.concession is not none { return [] }
  StandingOrder.all.filter(order => may_concede(earlier, minutes, order))
}
