// A moderator approves or rejects each post, once, and may resend an approved one.
import error
import json { Json }
import sql
import server/db { Tx }
import server/http
import server/tables { Shared }
import server/verbs { Verbs }
import ./deliveries { Delivery }
import ./list_settings
import ./moderators { Moderator }
import ./posts { Post, Status }
import ./subscribers { Subscriber }

pub fn add_routes(edit router: http.Router<Text>) {
  router.change("POST /posts/:id/approve", approve)
  router.change("POST /posts/:id/reject", reject)
  router.change("POST /posts/:id/resend", resend)
}

fn approve(moderator: Moderator, edit tx: Tx, id: Int) -> Post {
  post = decide(moderator, edit tx, id, :approved)
  deliveries.add_all(edit tx, id)
  post
}

fn reject(moderator: Moderator, edit tx: Tx, id: Int) -> Post {
  decide(moderator, edit tx, id, :rejected)
}

fn decide(moderator: Moderator, edit tx: Tx, id: Int, status: Status) -> Post {
  held = error.found(tx.find_for_update<Post>(Post.rows(), id))
  if held.status is not :held {
    fail error.conflict("That post has been {held.status} already.", code: "already_decided")
  }

  decided = Post { ..held, status, decided_by: copy moderator.id, decided_at: Clock.now() }
  tx.save(Post.rows(), held, decided)
  decided
}

data Resent is Json { resent: Int }

// An approval is final, so the post needs no lock.
fn resend(moderator: Moderator, edit tx: Tx, id: Int) -> Resent {
  // Only the post that was named is resent, if it's approved, and in the caller's name.
  claim before resend_failed(_, post_id, by) {
    by == moderator.id
      and post_id == id
      and last Tx.find<Post, sql.Writable<Post, sql.Everyone>, Int>(_, _, id) returned some(found)
      and found.status is :approved
  }

  // That's done once, and the answer is its count.
  claim if succeeds {
    resend_failed.calls.size == 1 and last resend_failed returned count and result.resent == count
  }

  post = error.found(tx.find<Post>(Post.rows(), id))
  if post.status is not :approved {
    fail error.conflict("That post is {post.status}.", code: "not_approved")
  }

  Resent { resent: resend_failed(edit tx, id, moderator.id) }
}

// Puts a post's failed copies back in the queue, as a review's `resend` would, and returns how
// many. A copy that the courier would only skip is left, so that it can be resent after a
// reinstatement.
//
// This repeats a step of `Progress.after` in SQL, for speed. Reading and saving each row by the
// proved step took six times as long, for 470 copies. moderation.tests fails if the two differ.
fn resend_failed(edit tx: Tx, post_id: Int, moderator_id: Str) -> Int {
  // They're locked in order, to avoid deadlocks. One that someone else has just queued no longer
  // matches once its lock is free, and is left out.
  tx.execute_and_count("""
    update {Delivery.rows()} set
      status = 'waiting', deferrals = 0, due_at = now(),
      reviewed_by = {moderator_id}, reviewed_attempt = attempts
    where id in (
      select delivery.id from {Delivery.rows()}
      where delivery.post_id = {post_id} and delivery.status in ('refused', 'given_up')
        and delivery.subscriber_id in (
          select subscriber.id from {Subscriber.rows()}
          where subscriber.status = 'active'
            and subscriber.bounce_score < {list_settings.get().bounce_threshold})
      order by delivery.id for no key update)
    """)
}
