// What the screens are told about debates.
import server/backend { User }
import ./access
import ./account
import ./state { State }

pub data ShownDebate { code: Text, motion: Text, speaker: Text }

export query show(_user: User, db: State, code: Text) -> ShownDebate {
  debate = access.debate_to_watch(db, code)
  ShownDebate { code, motion: debate.motion, speaker: account.name_of(db, debate.speaker_id) }
}
