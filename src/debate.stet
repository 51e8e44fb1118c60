// A debate as it's saved.
import ../share/game { Motion }

pub data Debate { motion: Motion, speaker_id: Text, proposed_at: Moment }
