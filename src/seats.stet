// Taking and giving up seats, before a debate opens.
import calls
import server/backend { User }
import ../share/game { max_members }
import ./access
import ./state { State }

export mutation sit_down(user: User, edit db: State, code: Text) {
  var debate = access.debate_to_sit_in(db, user, code)
  if debate.member_ids.has(user.id) { return }
  debate.check_gathering()
  if debate.member_ids.size >= max_members {
    fail calls.invalid("Every seat is taken, but you can watch from the gallery.")
  }

  debate.member_ids.push(user.id)
  db.debates.put(code, debate)
}

export mutation unseat(user: User, edit db: State, code: Text, member_id: Text) {
  var debate = access.debate_to_unseat_from(db, user, code, member_id)
  seat = debate.member_ids.find(member_id)
    else fail calls.not_found("That seat has already been given up.")
  debate.check_gathering()
  _ = debate.member_ids.remove(seat)
  db.debates.put(code, debate)
}
