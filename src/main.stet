// Remix Credit Trail traces each moment of a remixed video to its original creator. Any number of
// copies can share the database. NOTES.md lists the rules that must always hold.

import cores
import keys
import settings
import system
import server/config
import server/db { Db, Tx }
import server/http
import server/rate
import server/slots
import ./access { Role }
import ./accounts
import ./affected
import ./clips
import ./credits
import ./database
import ./origins
import ./outstanding
import ./progress
import ./publishing
import ./queue
import ./removals
import ./trails
import ./turns
import ./withdrawals

// These claims cover every route, including any that's added later.

// Runs are only saved by publishing, which has to check them for withdrawn material.
claim never uses access.runs_to_add except [origins.save]
claim never uses origins.save except [publishing.publish]

// A withdrawal is only saved by a transaction that has waited for the clips on their way.
claim never uses access.withdrawals_to_add except [withdrawals.save]
claim before withdrawals.save(_, _, _, _) inside db.change { withdrawals.hold_off_clips returned _ }

// Nobody withdraws from a clip that isn't theirs.
claim before withdrawals.save(_, clip_id, _, _) inside db.change {
  clips.get_own(_, _, clip_id) returned _
}

// Spans are only removed by the route that checks them, and takes its turn on their clip.
claim never uses access.removed_spans_to_add except [removals.save]
claim never uses removals.save except [removals.remove]

// On its way in, a clip or a withdrawal uses up no count but that of its own kind.
claim before publishing.publish(_, _, _) inside http.run_route {
  every rate.enforce(limit, _, _) returned _ { limit.name == "clips" }
}

claim before withdrawals.withdraw(_, _, _, _) inside http.run_route {
  every rate.enforce(limit, _, _) returned _ { limit.name == "withdrawals" }
}

// No other module's routes take the callers that spend those counts.
claim never uses access.Publisher.enter except [publishing.add_routes]
claim never uses access.Withdrawer.enter except [withdrawals.add_routes]

fn add_routes(edit router: http.Router<Text>) {
  accounts.add_routes(edit router)
  clips.add_routes(edit router)
  publishing.add_routes(edit router)
  origins.add_routes(edit router)
  trails.add_routes(edit router)
  credits.add_routes(edit router)
  withdrawals.add_routes(edit router)
  affected.add_routes(edit router)
  removals.add_routes(edit router)
  outstanding.add_routes(edit router)
  progress.add_routes(edit router)
  queue.add_routes(edit router)
  router.health("/healthz", () => true)
}

// HOSTS lists the names that the server answers to, and DATABASE_URL names the database.
fn main() {
  system.private_file_modes()  // so that this machine's other users can't read what it saves
  host = settings.host("HOST") else "127.0.0.1"
  port = settings.port("PORT") else 8080
  admin_token = Keys.get("ADMIN_TOKEN") else fail config.invalid("ADMIN_TOKEN", "it isn't set")
  if not keys.has_min_size(admin_token, 16) {
    fail config.invalid("ADMIN_TOKEN", "it's under 16 bytes, so it could be guessed")
  }

  http_config = http.Config { max_body: 65_536, staff_role: Int(Role.admin) }

  // Check the settings first, since a migration can't be undone.
  http_config.validate(host)

  // Two kinds of write can race, and each has a lock: a clip with a withdrawal (withdrawals.stet),
  // and two removals from one clip (cuts.stet). Those need read committed, since a serializable
  // check would read from before it got its lock.
  var opened = db.open_from_settings(db.all_read_committed())
  opened.migrate<database.Migrations>()

  // Up to four cores serve requests. They share what's created above, and the database's
  // connections. Each has its own copy of anything that's created inside this call
  // (`stet doc SERVICE.cores`).
  with slots.Slots = slots.SlotTable.new() {
    cores.each(config.core_count(port), _ => {
      with Db = opened {
        http.serve(
          host,
          port,
          http_config,
          request => access.sign_in(request, admin_token),
          http.json_errors,
          add_routes,
          order: turns.SlowWorkTakesTurns {},
        )
      }
    })
  }
}
