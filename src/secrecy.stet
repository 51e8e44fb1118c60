// A proof that the debate screen's query gives no target away. Nothing calls this.
import server/backend { User }
import server/private_rows { Private }
import ./debates
import ./state { State }

type Outcome<T, E> = replied(T) | refused(E)

fn outcome<T, E>(ask: fn() -> T fails E) -> Outcome<T, E> {
  :replied(ask() catch failure { return :refused(failure) })
}

// Until a debate ends, changing someone else's target in it makes no difference to what `user` is
// told about any debate.
pub fn keeps_targets_secret(
  edit db: State,
  user: User,
  asked_code: Text,
  code: Text,
  member_id: Text,
  other_target: Int,
) -> ProofOnly<Bool> fails nothing {
  claim result

  debate = db.debates.get(code) else return proof_only(true)
  dealt = db.targets.get((code, member_id)) else return proof_only(true)
  if debate.phase() is :ended or dealt.owner == user.id { return proof_only(true) }

  before = outcome(() => debates.show(user, db, asked_code))
  db.targets.put((code, member_id), Private(dealt.owner, other_target))
  after = outcome(() => debates.show(user, db, asked_code))
  proof_only(identical(before, after))
}
