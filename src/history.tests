// Random histories of changes, checked through the API against a plain model. The model, its
// generators and the checks are in history/.
import keys
import random { Rng }
import server/scenarios
import ./history/checks { drafts_of, look, propose, revision_of, settle_all }
import ./history/generators { any_edit, any_follows, similar_action, table_names }
import ./history/model { Action, Past, Waiting, World }
import ./scene { Team, with_team }

with scenarios
with Keys, KeyChecks = scene.fake_keys()

fn settle_randomly(team: Team, id: Int, world: World, action: Action, edit rng: Rng) -> Int {
  settle_all(team, id, world, action, any_follows(action, world, edit rng))
}

// If the action deleted a question, this adds it again as it was.
fn put_question_back(team: Team, action: Action, before: World) {
  if action is :delete(question) { team.add_question(question, before.categories_of(question)) }
}

data Open { id: Int, action: Action, is_stale: Bool = false }

test "whatever is proposed and in whatever order, what's published keeps the rules" {
  set_time_limit(120s)
  (seed, has_tables) = (each(0..4), each(false, true))
  with_team(team => {
    var rng = random.new(u64(seed)), open = List<Open>(), published = 0, follows = 0
    team.add_question("risk", ["low", "high"])
    if has_tables {
      for name in table_names {
        world = look(team)
        action = any_edit(name, world, edit rng)
        id = propose(team, world, action)
        team.expect_published(id, settle_all(team, id, world, action, Map()))
      }
    }

    for step in 0..30 {
      before = look(team)
      action = generators.any_action(before, edit rng, "n{step}")
      open.push(Open { id: propose(team, before, action), action })
      if rng.below(4) == 0 { continue }  // Changes pile up, so some go stale.

      next = open.remove(rng.below(open.size))
      expect team.is_stale(next.id) == next.is_stale
      if next.is_stale {
        expect team.publish(next.id).text_at("code") == "stale" and look(team) == before
        continue
      }

      followed = any_follows(next.action, before, edit rng)
      revision = settle_all(team, next.id, before, next.action, followed)
      expect look(team) == before
      expect next.action is not :split(_, _, _) or revision == 1
      team.expect_published(next.id, revision)
      after = look(team)
      checks.expect_sound(before, after, next.action, followed)
      checks.expect_totals(team, next.id, before, after, next.action)
      for edit other in open {
        if other.action.is_made_stale(before, after) { other.is_stale = true }
      }

      published += 1
      follows += followed.size
      if next.action is :delete(question) { team.add_question(question, ["x", "y", "z"]) }
    }

    expect published >= 8

    // With none to start from, a history may never get a table.
    expect follows > 0 or not has_tables
  })
}

test "a refresh carries decisions over to just the untouched cases, whatever has been published" {
  set_time_limit(120s)
  seed = each(0..4)
  with_team(team => {
    var rng = random.new(u64(seed)), kept = 0, lost = 0, refused = 0, edits = 0
    team.add_question("risk", ["low", "mid", "high"])
    var waiting: List<Waiting> = [propose_bone(team, seed)]
    for step in 0..40 {
      before = look(team)
      action = similar_action(before, edit rng)
      id = propose(team, before, action)
      if step >= 2 and rng.below(2) == 0 {
        if rng.below(4) > 0 { _ = settle_randomly(team, id, before, action, edit rng) }
        waiting.push(Waiting { id, action, world: before, drafts: drafts_of(team, id) })
        continue
      }

      team.expect_published(id, settle_randomly(team, id, before, action, edit rng))
      after = look(team)
      for edit one in waiting { one.note(action, before, after) }
      put_question_back(team, action, before)
      today = look(team)

      for one in replace(edit waiting, []) {
        if one.action is not :edit_table("bone", _) and rng.below(2) == 0 {
          waiting.push(one)
          continue
        }

        reply = scene.refresh(team.ann, one.id, revision_of(team, one.id))
        if not one.is_stale {
          expect reply.text_at("code") == "not_stale"
          waiting.push(one)
        } else if not one.can_refresh(today) {
          expect reply.text_at("code") == "cannot_refresh"
          refused += 1
        } else {
          new_id = reply.int_at("id")
          counts = checks.expect_replaced(team, one, new_id, today)
          kept += counts.0
          lost += counts.1
          edits += Int(one.action is :edit_table(_, _))
          waiting.push(one.replacement(new_id, today, drafts_of(team, new_id)))
        }
      }
    }

    expect kept > 0 and lost > 0 and refused > 0 and edits > 0
  })
}

// The new table "bone" is refreshed at every step, and never published.
fn propose_bone(team: Team, seed: Int) -> Waiting {
  var rng = random.new(u64(seed))
  world = look(team)
  action = generators.edit_for_everyone("bone", world, edit rng)
  id = propose(team, world, action)
  Waiting { id, action, world, drafts: drafts_of(team, id) }
}

test "a restore gives everyone what its version gave them, and is only refused if it can't" {
  set_time_limit(120s)
  seed = each(0..4)
  with_team(team => {
    var rng = random.new(u64(seed)), versions = List<Past>(), rewritten = 0, refused = 0
    team.add_question("risk", ["low", "mid", "high"])
    for step in 0..24 {
      before = look(team)
      var restored: (Int, Action)? = none
      for past in versions {
        if rng.below(versions.size) >= 4 { continue }
        if checks.try_restore(team, past, before) is some((id, draft)) {
          restored = (id, :edit_table(past.name, draft))
          rewritten += Int(draft != past.shown.content)
        } else {
          refused += Int(before.tables.get(past.name) != some(past.shown))
        }
      }

      (id, action) = if step >= 2 and restored is some(proposal) and rng.below(4) == 0 {
        proposal
      } else {
        next = similar_action(before, edit rng)
        (propose(team, before, next), next)
      }

      team.expect_published(id, settle_randomly(team, id, before, action, edit rng))
      after = look(team)
      for name, shown in after.tables {
        earlier = before.tables.get(name)
        expect earlier == some(shown) or shown.version == (earlier?.version else 0) + 1
      }

      model.note_versions(edit versions, action, before, after)
      put_question_back(team, action, before)
    }

    expect rewritten > 0 and refused > 0
  })
}

test "whichever build published what, staleness, refreshes and restores go by just what came after" {
  set_time_limit(120s)
  seed = each(0..6)
  with_team(team => {
    made = upgraded_history(team, seed)
    today = look(team)
    for one in made.waiting {
      change = team.rex.get("/changes/{one.id}")
      expect change.json_at("is_stale") == "{one.is_stale}"
      if not one.is_stale { continue }

      reply = scene.refresh(team.ann, one.id, change.int_at("revision"))
      if one.can_refresh(today) {
        _ = checks.expect_replaced(team, one, reply.int_at("id"), today)
      } else {
        expect reply.text_at("code") == "cannot_refresh"
      }
    }

    for past in made.versions { _ = checks.try_restore(team, past, today) }
    expect made.revived > 0
  })
}

// What's still open, each table's versions, and how many stale changes were published.
data Upgraded { waiting: List<Waiting> = [], versions: List<Past> = [], revived: Int = 0 }

// The first build publishes whatever looks current, and today's takes over near the end.
fn upgraded_history(team: Team, seed: Int) -> Upgraded {
  var rng = random.new(u64(seed)), made = Upgraded {}
  for step in 0..50 {
    before = look(team)
    action = generators.to_and_fro_action(before, edit rng)
    id = propose(team, before, action)
    _ = settle_all(team, id, before, action, Map())
    made.waiting.push(Waiting { id, action, world: before, drafts: drafts_of(team, id) })
    if rng.below(3) == 0 { continue }

    is_first_build = step < 44
    rng.shuffle(edit made.waiting)
    if rng.below(2) == 0 { made.waiting.sort_by(one => not one.is_stale) }
    at = made.waiting.find_where(one => {
      if is_first_build {
        not one.action.is_made_stale(one.world, before)
      } else {
        not one.is_stale
      }
    }) else panic("the newest change is current")

    next = made.waiting.remove(at)
    if is_first_build {
      scene.publish_on_first_build(next.id)
    } else {
      team.expect_published(next.id, revision_of(team, next.id))
    }

    after = look(team)
    for edit one in made.waiting { one.note(next.action, before, after) }
    model.note_versions(edit made.versions, next.action, before, after)
    made.revived += Int(next.is_stale)
    put_question_back(team, next.action, before)
  }

  made
}
