// The end of a debate: who won, and everyone's target.
import icons { Icon }
import extra/data_table
import ../../share/names { in_sentence }
import ../../share/scoring
import ../../src/debates { ShownDebate, Standing }
import ./flight { height_text }
import ./name { Name }

pub view Result(debate: ShownDebate) {
  live winners = debate.standings.filter(standing => standing.place == 1).map(winner => winner.name)

  <div class="verdict">
    <Icon name={icons.trophy}/>
    <h2>{verdict(@winners)}</h2>
    <p class="muted">
      "The House came to rest at {height_text(scoring.height_after(debate.turns))}."
    </p>
  </div>
  <Standings standings={debate.standings}/>
}

pub fn verdict(winners: [Text]) -> Text {
  (named, last) = (winners.map(name => in_sentence(name)), winners.size - 1)
  if last == 0 { return "{named[0]} wins" }
  "{named[..last].join(", ")} and {named[last]} share the win"
}

expect verdict(["Ann"]) == "Ann wins"
expect verdict(["Ann", "Bo"]) == "Ann and Bo share the win"

view Standings(standings: List<Standing>) {
  live columns = [
    data_table.column("place", "Place", sortable: false),
    data_table.column("name", "Member", sortable: false),
    data_table.column("target", "Target", sortable: false, numeric: true),
    data_table.column("distance", "Off by", sortable: false, numeric: true),
  ]
  live table = data_table.table(standings, standing => standing.member_id, @columns)

  <data_table.Table table={@table} label="Standings" cards={false}>
    view cell(standing, field) {
      match field {
        "name" => <span class="name"><Name name={standing.name}/></span>
        "target" => "{height_text(standing.target)}"
        else => "{@table.cell_text(standing, field)}"
      }
    }
  </data_table.Table>
}
