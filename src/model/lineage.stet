// Traces a table's cases across the merges and splits that have been published between two of its
// versions. Both ask the same questions, in any order.
import ./choices { Choices }
import ./comparison { Source, links, translates }
import ./decision_table { Table }
import ./region { Case, Region, any_covers, covers, fits, is_case_of }
import ./reshaping { Reshaping }
import ./rules { Rule, gives, rows_fit }
import ./words { Name }

// ## Categories

// The category that this one stands for, before these reshapings. A part stands for what it was
// split from, and whatever came of a merge is new.
spec fn origin(since: [Reshaping], question: Name, category: Name) -> Name? {
  last = since.last() else return category
  earlier = since[..since.size - 1]
  match last {
    :merge(merge) if merge.question.name == question and merge.into == category => none
    :split(split) if split.question.name == question and split.into.has(category) =>
      origin(earlier, question, split.category)
    else => origin(earlier, question, category)
  }
}

fn find_origin(since: [Reshaping], question: Name, category: Name) -> Name? {
  claim result == origin(since, question, category)

  var name = category
  for at, change in reverse since {
    invariant origin(since, question, category) == origin(since[..at], question, name)

    if not change.is_of(question) or not change.makes(name) { continue }
    :split(split) = change else return none
    name = split.category
  }

  name
}

// `since` is in the order of publication. If the two versions are drafts, `drafted` is the change
// that both were rewritten for.
pub data History { since: read List<Reshaping>, drafted: read Reshaping? }

// Both drafts have this category because of their own change, so it has no past.
fn History.is_drafted(self, question: Name, category: Name) -> Bool {
  @drafted is some(change) and change.is_of(question) and change.makes(category)
}

spec fn History.stands_for(self, question: Name, was: Name, now: Name) -> Bool {
  if @is_drafted(question, now) { was == now } else { origin(@since, question, now) == some(was) }
}

fn History.leads_to(self, question: Name, was: Name, now: Name) -> Bool {
  claim result == @stands_for(question, was, now)

  if @is_drafted(question, now) {
    was == now
  } else {
    find_origin(@since, question, now) == some(was)
  }
}

// No merge has taken this earlier category, or any part of it.
spec fn History.is_intact(self, question: Name, category: Name) -> Bool {
  @is_drafted(question, category) or every at in 0..@since.size {
    if @since[at] is :merge(merge) and merge.question.name == question {
      every part in merge.categories { origin(@since[..at], question, part) != some(category) }
    }
  }
}

fn History.has_kept_whole(self, question: Name, category: Name) -> Bool {
  claim result == @is_intact(question, category)

  if @is_drafted(question, category) { return true }
  for at, change in @since {
    :merge(merge) = change else continue
    if merge.question.name != question { continue }
    for part in merge.categories {
      if find_origin(@since[..at], question, part) == some(category) { return false }
    }
  }

  true
}

// ## Cases

pub type Lineage {
  pub readonly earlier: read Table,
  pub readonly today: read Table,
  pub readonly history: History,
  forward: List<Source>,
  back: List<Source>,
}
  claim translates(@forward, @earlier.questions, @today.questions)
  claim translates(@back, @today.questions, @earlier.questions)
  claim every was: Case, now: Case {
    descends(@earlier, @today, @history, was, now)
      == (is_case_of(was, @earlier.questions) and links(@forward, was, now))
  }

  claim every was: Case, now: Case {
    descends(@earlier, @today, @history, was, now)
      == (is_case_of(now, @today.questions) and links(@back, now, was))
  }

// Each answer of today's case `now` stands for the earlier case's answer to the same question.
spec fn descends(earlier: Table, today: Table, history: History, was: Case, now: Case) -> Bool {
  is_case_of(was, earlier.questions)
    and is_case_of(now, today.questions)
    and every i in 0..was.size {
      every j in 0..now.size {
        if earlier.questions[i].name == today.questions[j].name {
          history.stands_for(
            earlier.questions[i].name,
            earlier.questions[i].categories[was[i]],
            today.questions[j].categories[now[j]],
          )
        }
      }
    }
}

pub fn trace(earlier: Table, today: Table, history: History) -> Lineage {
  claim result.earlier == earlier and result.today == today and result.history == history

  Lineage {
    earlier,
    today,
    history,
    forward: comparison.sources(
      earlier,
      today,
      (question, was, now) => history.leads_to(question, was, now),
    ),
    back: comparison.sources(
      today,
      earlier,
      (question, now, was) => history.leads_to(question, was, now),
    ),
  }
}

pub spec fn Lineage.stands_for(self, was: Case, now: Case) -> Bool {
  descends(@earlier, @today, @history, was, now)
}

// So `gave` never mixes the messages of two earlier cases.
pub proof fn a_case_stands_for_just_one(traced: Lineage, one: Case, other: Case, now: Case) {
  require every asked in traced.earlier.questions {
    any same in traced.today.questions { same.name == asked.name }
  }

  require traced.stands_for(one, now) and traced.stands_for(other, now)
  claim one == other
}

// The earlier table had this case of today's.
pub spec fn Lineage.had(self, now: Case) -> Bool {
  any was: Case { @stands_for(was, now) }
}

// The earlier table gave it this message.
pub spec fn Lineage.gave(self, now: Case, message: Str) -> Bool {
  any was: Case { @stands_for(was, now) and gives(@earlier.rows, was, message) }
}

pub spec fn Lineage.is_intact(self, was: Case) -> Bool {
  is_case_of(was, @earlier.questions) and every i in 0..was.size {
    @history.is_intact(@earlier.questions[i].name, @earlier.questions[i].categories[was[i]])
  }
}

// Today's cases that stand for these earlier ones.
fn Lineage.descendants(self, cases: Region) -> Region {
  claim if fits(cases, @earlier.questions) {
    every now: Case {
      covers(result, now) == any was: Case { covers(cases, was) and @stands_for(was, now) }
    }
  }

  found = comparison.translate(cases, @forward)
  proof if fits(cases, @earlier.questions) {
    comparison.translation_is_exact(cases, @forward, @earlier.questions, @today.questions, found)
  }

  found
}

// The earlier cases that these of today's stand for.
pub fn Lineage.ancestors(self, cases: Region) -> Region {
  claim if fits(cases, @today.questions) {
    every was: Case {
      covers(result, was) == any now: Case { covers(cases, now) and @stands_for(was, now) }
    }
  }

  found = comparison.translate(cases, @back)
  proof if fits(cases, @today.questions) {
    comparison.translation_is_exact(cases, @back, @today.questions, @earlier.questions, found)
  }

  found
}

// Today's cases that stand for no earlier one.
pub fn Lineage.new_cases(self) -> List<Region> {
  claim region.all_fit(result, @today.questions)
  claim every now: Case {
    any_covers(result, now) == (is_case_of(now, @today.questions) and not @had(now))
  }

  region.subtract(@today.all_cases(), @descendants(@earlier.all_cases()))
}

// The earlier table's rows, in today's terms. A row that nothing stands for any more is left out.
pub fn Lineage.earlier_rows(self) -> List<Rule> {
  claim rows_fit(result, @today.questions) and result.size <= @earlier.rows.size
  claim every now: Case, message: Text { gives(result, now, message) == @gave(now, message) }

  all = @today.all_cases()
  var rows = List<Rule>()
  for done, row in @earlier.rows {
    invariant every now: Case, message: Text {
      gives(rows, now, message) == any was: Case {
        @stands_for(was, now) and gives(@earlier.rows[..done], was, message)
      }
    }

    cells = @descendants(row.cells)
    if region.overlap(all, cells) {
      rows.push(Rule { cells: region.common(all, cells), message: row.message })
    }
  }

  rows
}

// The earlier cases that have had no part merged.
pub fn Lineage.intact_cases(self) -> Region {
  claim every was: Case { covers(result, was) == @is_intact(was) }

  @earlier.questions.map(
    asked => Choices.those(
      asked.categories.size,
      at => at < asked.categories.size
        and @history.has_kept_whole(asked.name, asked.categories[at]),
    )
  )
}
