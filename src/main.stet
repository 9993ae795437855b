// A service where authors reshape shared decision tables, and reviewers publish the results. Any
// number of copies can share the database. NOTES.md lists the rules that must always hold.

import cores
import keys
import settings
import system
import server/config
import server/db { Db, Tx }
import server/http
import server/slots { SlotTable, Slots }
import server/verbs
import ./access { Bearer, Role }
import ./accounts
import ./catalog
import ./changes
import ./database
import ./decisions
import ./model/carrying
import ./model/following
import ./model/rewrite
import ./proposals
import ./publishing
import ./questions
import ./refreshing
import ./restoring
import ./reviews
import ./since
import ./turns

// Only `save` writes a published table, and its callers have to prove that the table is consistent.
claim never uses access.published_to_replace except [catalog.save]

// ## Writes take turns

// A route has waited for its turn, and found its token still good, before it writes an account, a
// question or a change. By the claims further down, a draft or a table is only written along with
// a change.
claim before access.accounts_for_admin(_) inside db.change { turns.wait_for_accounts returned _ }
claim before access.questions_to_add(_) inside db.change { turns.wait returned _ }
claim before access.changes_to_add(_) inside db.change { turns.wait returned _ }
claim before access.changes_to_review(_) inside db.change { turns.wait returned _ }
claim before access.Party.change(_) inside db.change { turns.wait returned _ }

// Other writes are added by `turns.add_route`, so that only so many can wait.
claim never uses verbs.Verbs.change except [accounts.add_routes]

// It reads nothing until then, since that could change while it waits. This lists the handlers,
// because db.change may run one again.
claim before turns.wait(_, _) inside questions.add_question,
    proposals.propose_edit,
    proposals.propose_merge,
    proposals.propose_split,
    proposals.propose_deletion,
    decisions.decide,
    refreshing.refresh_change,
    restoring.propose_restore,
    publishing.publish,
    publishing.reject,
    publishing.withdraw {
  access.questions never called
    and access.published never called
    and access.changes never called
    and access.overtaken never called
    and access.drafts never called
    and access.decisions never called
}

// ## How a draft is made and altered
// These hold for every route. They say which functions are called with which values, and
// database.stet has the rules about what their statements do.

claim never uses access.changes_to_add except [proposals.add_change]
claim never uses access.drafts_to_add except [proposals.add_draft]
claim never uses access.Party.drafts except [decisions.replace_draft]
claim never uses access.decisions_to_add except [decisions.record_pair, decisions.record_follow]

// A draft is added along with its change, from the table that's published then.
claim before proposals.add_draft(_, _, id, name, base, _, change, _) inside db.change {
  any proposals.add_change(_, _, _, _, proposed, _) returned receipt {
    receipt.id == id and proposed == change
  } and any catalog.find(_, asked) returned found { asked == name and found == base }
}

// A reshaping's draft is what `rewrite` gave, or what `carry` made of that and the same table's old
// draft, in the change that this one replaces. So nothing else can settle a collision.
claim before proposals.add_draft(
  _, _, id, name, base, after, change, lost_cases,
) inside proposals.propose_edit,
    proposals.propose_reshaping,
    refreshing.refresh_edit,
    refreshing.refresh_reshaping,
    restoring.propose_restore {
  if change is some(reshaping) {
    base is some(published)
      and rewrite.rewrite(published.content.value, reshaping) returns rewritten
      and ((after == rewritten and lost_cases == 0)
        or any carrying.carry(earlier, today, repeated, fresh) returned carried {
          any since.old_draft(_, stale, asked) returned found {
            asked == name
              and found == some(earlier)
              and any proposals.add_change(_, _, _, _, _, replaces) returned receipt {
                receipt.id == id and replaces == some(stale.id)
              }
          }
            and today == published.content.value
            and repeated == reshaping
            and fresh == rewritten
            and carried.draft == after
            and carried.lost_cases == lost_cases
        })
  } else {
    // It's an edit, whose handler claims what it is. A reshaping can't pass a draft off as one.
    lost_cases == 0 and catalog.names_asking never called
  }
}

// Its caller makes each draft, so a new caller has to be added to the claim above.
claim never uses proposals.add_reshaping except [
  proposals.propose_reshaping,
  refreshing.refresh_reshaping,
]

// Only a refresh reads an old draft to carry its decisions over, and that's from the change that it
// was asked to replace. Nor can another route make the decisions again.
claim before since.old_draft(_, stale, _) inside db.change {
  any refreshing.find_stale(_, _, _, _) returned found { found.0 == stale }
}

claim never uses refreshing.find_stale except [refreshing.refresh_change]
claim never uses refreshing.refresh_edit except [refreshing.refresh_change]
claim never uses decisions.replace_draft except [decisions.decide]

// A draft is then only altered by a decision that's on the record, and only as that says. The
// revision goes up, so an approval of the earlier draft no longer counts.
claim before decisions.replace_draft(_, party, change, draft, after) inside db.change {
  party.change_id == change.id
    and any decisions.next_revision(_, by) returned _ { by.change_id == change.id }
    and changes.check_current(change: change) returned _
    and any changes.find_draft(_, id, _) returned found { id == change.id and found == draft }
    and (any decisions.record_pair(_, _, recorded_in, recorded_for, a, b, message) returned _ {
      recorded_in == change
        and recorded_for == draft
        and after.is_settled_from(draft.after.value, a, b, message)
    }
      or any decisions.record_follow(_, _, recorded_in, recorded_for, category) returned _ {
        recorded_in == change
          and recorded_for == draft
          and draft.before is some(published)
          and change.reshaping is some(reshaping)
          and following.follow(
            draft.after.value, published.value, reshaping.value, category,
          ) returns followed
          and followed == after
      })
}

// ## How a change is published

claim never uses access.questions_to_reshape except [questions.reshape]
claim never uses access.changes_to_review except [publishing.mark_published]
claim never uses access.questions_to_add except [questions.add_question]

claim never uses access.Party.change except [
  decisions.next_revision,
  publishing.abandon,
  refreshing.mark_replaced,
]

claim never uses catalog.save except [publishing.publish]
claim never uses questions.reshape except [publishing.publish]

// Whether a change is current goes by how it's stored now.
claim before changes.check_current(_, change, _) inside db.change {
  any changes.find(_, _) returned found { found == change }
}

// What's published is a stored draft, unaltered, of a change that was found to be current.
claim before catalog.save(_, _, id, name, content) inside db.change {
  any changes.check_current(_, change, _) returned _ { change.id == id }
    and any changes.find_draft(_, draft_id, draft_name) returned draft {
      draft_id == id and draft_name == name and draft.after.value == content
    }
}

// A question is only reshaped as such a change says.
claim before questions.reshape(_, _, reshaping) inside db.change {
  any changes.check_current(_, change, _) returned _ { change.reshaping?.value == some(reshaping) }
}

// A change is marked as published only in the transaction that has saved all of it.
claim before publishing.mark_published(_, _, change) inside db.change {
  changes.check_current(change: change) returned _
    and (change.reshaping is none or questions.reshape returned _)
    and any changes.draft_names(_, id) returned names {
      id == change.id and every name in names { catalog.save(change_id: id, name: name) returned _ }
    }
}

fn add_routes(edit router: http.Router<Bearer>) {
  accounts.add_routes(edit router)
  catalog.add_routes(edit router)

  // These work through a change's tables one at a time, or wait for a write that does. `cpu` is
  // the limit for each table.
  router.with(http.Options { cpu: 10s, time_limit: 10m }, group => {
    questions.add_routes(edit group)
    proposals.add_routes(edit group)
    reviews.add_routes(edit group)
    decisions.add_routes(edit group)
    refreshing.add_routes(edit group)
    restoring.add_routes(edit group)
    publishing.add_routes(edit group)
  })

  router.health("/healthz", () => true)
}

// HOSTS lists the names that the server answers to, and DATABASE_URL names the database.
fn main() {
  system.private_file_modes()  // so that this machine's other users can't read what it saves
  host = settings.host("HOST") else "127.0.0.1"
  port = settings.port("PORT") else 8080
  admin_token = Keys.get("ADMIN_TOKEN") else fail config.invalid("ADMIN_TOKEN", "it isn't set")
  if not keys.has_min_size(admin_token, 16) {
    fail config.invalid("ADMIN_TOKEN", "it's under 16 bytes, so it could be guessed")
  }

  http_config = http.Config { max_body: 65_536, staff_role: Int(Role.admin) }

  // Check the settings first, since a migration can't be undone.
  http_config.validate(host)

  // Writes take turns (turns.stet), and at this level each sees what was saved while it waited.
  // At serializable, any short write would make a long one start again.
  var opened = db.open_from_settings(db.all_read_committed())

  // Reviewing a large table takes a while between statements.
  opened.idle_transaction_timeout = 60s
  opened.migrate<database.Migrations>()

  // Up to four cores serve requests. They share what's created above, and the database's
  // connections. Each has its own copy of anything that's created inside this call.
  with Slots = SlotTable.new() {
    cores.each(config.core_count(port), _ => {
      with Db = opened {
        http.serve(
          host,
          port,
          http_config,
          request => access.sign_in(request, admin_token),
          http.json_errors,
          add_routes,
        )
      }
    })
  }
}
