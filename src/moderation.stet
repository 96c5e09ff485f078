// A moderator approves or rejects each post, once.
import error
import server/db { Tx }
import server/http
import server/tables { Shared }
import server/verbs { Verbs }
import ./deliveries
import ./moderators { Moderator }
import ./posts { Post, Status }

pub fn add_routes(edit router: http.Router<Text>) {
  router.change("POST /posts/:id/approve", approve)
  router.change("POST /posts/:id/reject", reject)
}

fn approve(moderator: Moderator, edit tx: Tx, id: Int) -> Post {
  post = decide(moderator, edit tx, id, :approved)
  deliveries.add_all(edit tx, id)
  post
}

fn reject(moderator: Moderator, edit tx: Tx, id: Int) -> Post {
  decide(moderator, edit tx, id, :rejected)
}

fn decide(moderator: Moderator, edit tx: Tx, id: Int, status: Status) -> Post {
  held = error.found(tx.find_for_update<Post>(Post.rows(), id))
  if held.status is not :held {
    fail error.conflict("That post has been {held.status} already.", code: "already_decided")
  }

  decided = Post { ..held, status, decided_by: copy moderator.id, decided_at: Clock.now() }
  tx.save(Post.rows(), held, decided)
  decided
}
