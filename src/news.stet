// Tells a recruiter that the candidate has suggested someone, has nobody else, or has unticked.
import server/backend { Tx }
import ./access { AsCandidate }
import ./notices
import ./state { State }

pub fn announce(edit db: State, edit tx: Tx, own: AsCandidate) {
  if own.check.history is not :sent { return }
  if db.last_news.get(own.id) is some(last) and tx.now - last < 10m { return }
  db.last_news.put(own.id, tx.now)
  notices.queue(edit tx, :referee_news(own.id))
}
