// A moderated mailing list. README.md has the settings and the routes, and NOTES.md the rules that
// must always hold. Any number of copies can share the database.

import cores
import settings
import server/config
import server/db { Db }
import server/http
import server/mail
import server/session
import server/session_sql
import ./callers
import ./courier
import ./database
import ./deliveries
import ./delivery_routes
import ./list_settings
import ./moderation
import ./moderators { admin_role }
import ./posts
import ./relay
import ./returns
import ./subscribers

// Every attempt that this program makes carries exactly one recipient. package.stet rules out the
// library's other ways to send mail.
claim before mail.Session.send_raw(_, _, recipients, _, _) { recipients.size == 1 }

// So that the courier's claims cover every attempt, only it sends. Only it and a report score
// someone or move a delivery on.
claim never uses relay.send except [courier.send]
claim never uses courier.begin except [courier.run]
claim never uses courier.take_turn except [courier.begin]
claim never uses courier.send except [courier.run]
claim never uses courier.save except [courier.run]

claim never uses subscribers.save_standing except [
  courier.take_turn,
  courier.save,
  returns.end_delivery,
]

claim never uses deliveries.advance except [courier.take_turn, courier.save, returns.end_delivery]
claim never uses returns.end_delivery except [returns.take_in]

// A post is only resent when a moderator asks.
claim never uses moderation.resend_failed except [moderation.resend]
claim never uses moderation.resend except [moderation.add_routes]

// Only /inbound makes a post, so returned mail never becomes one.
claim never uses posts.hold except [posts.receive]
claim never uses posts.receive except [posts.add_routes]

// Only these write to the list's tables, so a new route can't go round them unnoticed.
claim never uses Db.write except [
  subscribers.save_standing,
  deliveries.save_answer,
  deliveries.add_all,
  deliveries.advance,
  delivery_routes.review,
  moderation.resend_failed,
  posts.hold,
  returns.keep,
  moderation.decide,
  subscribers.subscribe,
  subscribers.unsubscribe,
  subscribers.reinstate,
]

fn add_routes(edit router: http.Router<Text>) {
  router.ignore_idempotency_keys()  // The state of its row stops any write from being done twice.
  moderators.add_routes(edit router)
  subscribers.add_routes(edit router)
  posts.add_routes(edit router)
  moderation.add_routes(edit router)
  delivery_routes.add_routes(edit router)
  returns.add_routes(edit router)
  router.health("/healthz", () => true)
}

fn main() {
  host = settings.host("HOST") else "127.0.0.1"
  port = settings.port("PORT") else 8080
  http_config = http.Config { max_body: 65_536, staff_role: admin_role }

  // Check the settings first, since a migration can't be undone.
  http_config.validate(host)
  inbound_token = callers.read_inbound_token()
  list = list_settings.read()
  _ = relay.from_settings()

  var opened = db.open_from_settings(db.all_read_committed())
  opened.migrate<database.Migrations>()
  with Db = opened { moderators.add_admin_from_settings() }

  cores.each(config.core_count(port), _ => {
    through = relay.from_settings()
    with Db = opened, session.Sessions = session_sql.in_db(), settings.Given = settings.give(list) {
      http.serve(
        host,
        port,
        http_config,
        request => callers.sign_in(request, inbound_token),
        http.json_errors,
        (edit router: http.Router<Text>) => {
          add_routes(edit router)
          router.background(() => courier.run(through))
        },
      )
    }
  })
}
