// Every past vote beside the ranking that it was cast from, so that a player can check the sums.
import fields
import extra/data_table
import widgets/tabs
import ./labels { Label }
import ./members { Member }
import ./minutes { Minutes }
import ./prose { listed }

pub data Line { seat: Int, name: Text }
pub Line is fields.Fields

pub view MinuteBook(history: [Minutes]) {
  var chosen: Int? = none
  live shown = min(@chosen else history.size, Int(history.size))

  if history.get(@shown - 1) is some(minutes) {
    <tabs.Tabs
      id="sessions"
      aria-label="Sessions"
      items={List.filled_by(history.size, i => Int(i) + 1)}
      selected={@shown}
      on.select={@chosen = value}
    >
      view label(session) { "Session {session}" }
    </tabs.Tabs>
    <tabs.Panel id="sessions"><Entry key={@shown} minutes={minutes}/></tabs.Panel>
  } else {
    <p>
      "The book is blank. After each session, every vote and every true ranking is written here."
    </p>
  }
}

view Entry(minutes: Minutes) {
  <div class="stack entry">
    <ol>
      for i, division in minutes.divisions key i {
        <li>
          <Label proposal={division.holder}/>
          <b>" {division.tally(:holder)}–{division.tally(:challenger)} "</b>
          <Label proposal={division.challenger}/>
        </li>
      }
    </ol>
    <p class="resolved">"Resolved: " <Label proposal={minutes.winner}/></p>
    <Disputes minutes={minutes}/>
    <RollCall minutes={minutes}/>
  </div>
}

view Disputes(minutes: Minutes) {
  live shelved = minutes.agenda.drawer.map(proposal => proposal.title())
  live charges = minutes.accusations().map(it => "{it.member.title}, for {it.preferred.title()}")

  <div class="disputes">
    <p>"Shelved: {if @shelved.is_empty() { "nothing" } else { listed(@shelved) }}"</p>
    <p>"Accused by: {if @charges.is_empty() { "nobody" } else { @charges.join("; ") }}"</p>
    if minutes.concession is some(order) {
      <p>"Conceded: {order.title}, so this session’s stones were withdrawn"</p>
    }
  </div>
}

view RollCall(minutes: Minutes) {
  live lines = Member.all.map(member => Line { seat: Int(member), name: member.title })
  live columns = columns_for(minutes.divisions.size)
  live table = data_table.table(@lines, line => line.name, @columns)

  <data_table.Table table={@table} label="Roll call">
    view cell(line, field) {
      if field.to_int() is some(round) {
        division = minutes.divisions[round]
        <Label proposal={division.proposal(division.votes[line.seat])}/>
      } else if field == "ranking" {
        {minutes.rankings[line.seat].map(proposal => proposal.title()).join(" › ")}
      } else {
        {line.name}
      }
    }
  </data_table.Table>
}

// A vote's column is named by its position among the divisions.
fn columns_for(votes: Size) -> List<data_table.Column> {
  var columns =
    List.filled_by(votes, i => data_table.column("{i}", "Vote {i + 1}", has_data: false))
  columns.insert(0, data_table.column("name", "Member", sortable: false))
  columns.push(data_table.column("ranking", "Ranking", cell_class: "wrap", has_data: false))
  columns
}
