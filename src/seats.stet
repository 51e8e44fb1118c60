// Taking and giving up seats, before a debate opens.
import calls
import server/backend { User }
import server/store
import ../share/game { max_members }
import ./access
import ./debate { Debate }
import ./fair_moves { edits_only_debate }
import ./state { State }

export mutation sit_down(user: User, edit db: State, code: Text) {
  spec found = (old db).debates.row(code)
  claim succeeds == (found is some(was) and fair_moves.may_sit_down(was, user.id))
  claim edits_only_debate(old db, db, code)
  claim never panics except [store.panic_key_has_wrong_type]
  claim if succeeds and found is some(was) {
    db.debates.row(code) is some(now)
      and now.member_ids
        == (if was.member_ids.has(user.id) { was.member_ids } else { was.member_ids + [user.id] })
      and now.speaker_id == was.speaker_id
      and now == Debate { ..was, member_ids: now.member_ids }
  }

  var debate = access.debate_to_sit_in(db, user, code)
  if debate.member_ids.has(user.id) { return }
  debate.check_gathering()
  if debate.member_ids.size >= max_members {
    fail calls.invalid("Every seat is taken, but you can watch from the gallery.")
  }

  debate.member_ids.push(user.id)
  db.debates.put(code, debate)
}

export mutation unseat(user: User, edit db: State, code: Text, member_id: Text) {
  spec found = (old db).debates.row(code)
  claim succeeds == (found is some(was) and fair_moves.may_unseat(was, user.id, member_id))
  claim edits_only_debate(old db, db, code)
  claim never panics except [store.panic_key_has_wrong_type]
  claim if succeeds and found is some(was) {
    db.debates.row(code) is some(now)
      and now.member_ids == was.member_ids.filter(id => id != member_id)
      and now.barred_ids
        == (if user.id == member_id { was.barred_ids } else { was.barred_ids + [member_id] })
      and now.speaker_id == was.speaker_id
      and now == Debate { ..was, member_ids: now.member_ids, barred_ids: now.barred_ids }
  }

  var debate = access.debate_to_unseat_from(db, user, code, member_id)
  seat = debate.member_ids.find(member_id)
    else fail calls.not_found("That seat has already been given up.")
  debate.check_gathering()
  _ = debate.member_ids.remove(seat)
  if access.part_in(debate, user) is :speaker { debate.barred_ids.push(member_id) }
  db.debates.put(code, debate)
}
