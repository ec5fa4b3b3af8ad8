// The three queues of mail that share one limit. The warnings have a queue of their own, with none.
//
// A job has only ids, so that each try can see whether its mail is still wanted and allowed. Jobs
// are saved under their queue's name, so renaming a queue would strand the mail that's waiting.
import json { Json }
import server/backend { Tx }
import server/jobs
import ./quotas { Quota }

// Enough to put every addition of a full production to 12 representatives.
const max_waiting = Quota.additions.most * 12

// Whether this person has so much mail waiting that no more is queued.
pub fn is_full(tx: Tx, sender_id: Str) -> Bool {
  requests = Requests {}.count_for(tx, sender_id) + ConsentRequests {}.count_for(tx, sender_id)
  requests + Notices {}.count_for(tx, sender_id) >= max_waiting
}

// ## Requests for an answer to an addition

pub data Request {
  user_id: Text,
  production_id: Text,
  addition_id: Text,
  ballot: Int,
  is_brought_forward: Bool = false,
}

pub Request is Json { is_saved = true }

pub data Requests {}

pub Requests is jobs.Queue {
  name = "answer_requests"
  Value = Request
}

// ## Requests for consent to a change of terms

pub data ConsentRequest { user_id: Text, production_id: Text, change_id: Text }
pub ConsentRequest is Json { is_saved = true }

pub data ConsentRequests {}

pub ConsentRequests is jobs.Queue {
  name = "consent_requests"
  Value = ConsentRequest
}

// ## Notices of an entry that waits, or of a call for payment

pub type Topic = entry(id: Text) | call(id: Text)
pub Topic is Json { is_saved = true }

pub data Notice { sender_id: Text, user_id: Text, production_id: Text, topic: Topic }
pub Notice is Json { is_saved = true }

pub data Notices {}

pub Notices is jobs.Queue {
  name = "payment_notices"
  Value = Notice
}
