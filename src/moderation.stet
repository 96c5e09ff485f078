// A moderator approves or rejects each post, once, and may resend an approved one.
import error
import json { Json }
import server/db { Tx }
import server/http
import server/tables { Shared }
import server/verbs { Verbs }
import ./deliveries
import ./moderators { Moderator }
import ./posts { Post, Status }

pub fn add_routes(edit router: http.Router<Text>) {
  router.change("POST /posts/:id/approve", approve)
  router.change("POST /posts/:id/reject", reject)
  router.change("POST /posts/:id/resend", resend)
}

fn approve(moderator: Moderator, edit tx: Tx, id: Int) -> Post {
  post = decide(moderator, edit tx, id, :approved)
  deliveries.add_all(edit tx, id)
  post
}

fn reject(moderator: Moderator, edit tx: Tx, id: Int) -> Post {
  decide(moderator, edit tx, id, :rejected)
}

fn decide(moderator: Moderator, edit tx: Tx, id: Int, status: Status) -> Post {
  held = error.found(tx.find_for_update<Post>(Post.rows(), id))
  if held.status is not :held {
    fail error.conflict("That post has been {held.status} already.", code: "already_decided")
  }

  decided = Post { ..held, status, decided_by: copy moderator.id, decided_at: Clock.now() }
  tx.save(Post.rows(), held, decided)
  decided
}

data Resent is Json { resent: Int }

// An approval is final, so the post needs no lock.
fn resend(moderator: Moderator, edit tx: Tx, id: Int) -> Resent {
  post = error.found(tx.find<Post>(Post.rows(), id))
  if post.status is not :approved {
    fail error.conflict("That post is {post.status}.", code: "not_approved")
  }

  Resent { resent: deliveries.resend_failed(moderator, edit tx, id) }
}
