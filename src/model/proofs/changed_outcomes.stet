// Why the differences between two stacks of layers are the changed outcomes, and why those and the
// newly covered cases are all that changes.
part of comparison

// Every published case whose outcome would change is in one of the two lists, once, and no other
// is.
pub proof fn each_change_is_listed_once(compared: Comparison, from: Case) {
  require is_consistent(compared.before.rows)
  claim if compared.newly_covered() returns gains and compared.changed_outcomes() returns groups {
    times_covered(gains, from) + groups.count(group => covers(group.cells, from))
      == Int(compared.changes(from))
  }

  prove every row in compared.after.rows {
    every to: Case {
      if covers(row.cells, to) { gives(compared.after.rows, to, row.message) }
    }
  }

  prove compared.gains_a_message(from)
    == (not is_covered(compared.before.rows, from) and compared.changes(from))
}

// ## Numbering messages

spec fn number_of(messages: [Frozen<Message>], message: Str) -> Size? {
  messages.find_where(each => each.value == message)
}

spec fn is_number(messages: [Frozen<Message>], number: Size) -> Bool {
  number < messages.size and number_of(messages, messages[number].value) == some(number)
}

spec fn is_layer_for(layer: Frozen<Layer>, messages: [Frozen<Message>], message: Str) -> Bool {
  layer.message is some(number)
    and number_of(messages, message) == some(number)
    and is_number(messages, number)
    and messages[number].value == message
}

spec fn is_numbered(stack: [Frozen<Layer>], messages: [Frozen<Message>]) -> Bool {
  every layer in stack {
    if layer.message is some(number) { is_number(messages, number) }
  }
}

spec fn offers_text(
  stack: [Frozen<Layer>],
  messages: [Frozen<Message>],
  case: Case,
  message: Str,
) -> Bool {
  any layer in stack {
    covers(layer.cells, case)
      and layer.message is some(number)
      and number < messages.size
      and messages[number].value == message
  }
}

// ## What the layers stand for

spec fn Comparison.are_published_layers(self, stack: Stack, messages: [Frozen<Message>]) -> Bool {
  is_numbered(stack, messages)
    and every layer in stack { layer.message is not none }
    and every from: Case, message: Text {
      offers_text(stack, messages, from, message) == gives(@before.rows, from, message)
    }
}

spec fn Comparison.are_draft_layers(
  self,
  stack: [Frozen<Layer>],
  messages: [Frozen<Message>],
) -> Bool {
  is_numbered(stack, messages)
    and every from: Case { layers.offers(stack, from, none) == @can_get_none(from) }
    and every from: Case, message: Text {
      offers_text(stack, messages, from, message) == @can_get(from, message)
    }
}

proof fn rows_and_gaps_are_draft_layers(
  compared: Comparison,
  messages: [Frozen<Message>],
  rows: Stack,
  gaps: Stack,
) {
  require rows.size == compared.after.rows.size and gaps.size == compared.draft_gaps.size
  require every i, row in compared.after.rows {
    is_layer_for(rows[i], messages, row.message) and every from: Case {
      covers(rows[i].cells, from) == compared.leads_into(from, row.cells)
    }
  }

  require every i, gap in compared.draft_gaps {
    gaps[i].message is none and every from: Case {
      covers(gaps[i].cells, from) == compared.leads_into(from, gap)
    }
  }

  claim compared.are_draft_layers(rows + gaps, messages)

  prove every from: Case, message: Text {
    offers_text(rows, messages, from, message) == compared.can_get(from, message)
  }
}

// ## What the differences stand for

spec fn is_group_of(
  group: ChangedGroup,
  difference: Difference,
  messages: [Frozen<Message>],
) -> Bool {
  group.cells == difference.cells
    and difference.before < messages.size
    and group.before.value == messages[difference.before].value
    and match difference.after {
      :no_message => group.after is :no_message
      :message(number) => number < messages.size
        and group.after is :message(given)
        and given.value == messages[number].value
      :mixed => group.after is :mixed
    }
}

proof fn differences_are_the_changed_outcomes(
  compared: Comparison,
  messages: [Frozen<Message>],
  had: Stack,
  gets: Stack,
  found: [Difference],
  groups: [ChangedGroup],
) {
  require compared.are_published_layers(had, messages) and compared.are_draft_layers(gets, messages)
  require layers.differences_fit(found, compared.before.questions)
  require every from: Case {
    layers.times_listed(found, from)
      == Int(is_case_of(from, compared.before.questions) and layers.differs(had, gets, from))
  }

  require every from: Case, before: Size, after: layers.Reading {
    if layers.lists(found, from, before, after) {
      layers.reads(had, from, :message(before)) and layers.reads(gets, from, after)
    }
  }

  require groups.size == found.size
    and every i in 0..found.size { is_group_of(groups[i], found[i], messages) }
  claim every group in groups { compared.is_true_of_all(group) }
  claim if is_consistent(compared.before.rows) {
    every from: Case {
      groups.count(group => covers(group.cells, from)) == Int(compared.loses_its_message(from))
    }
  }

  prove every i in 0..found.size {
    every from: Case {
      if covers(groups[i].cells, from) {
        gives(compared.before.rows, from, groups[i].before.value)
          and compared.is_brief_outcome_of(groups[i].after, from)
      }
    }
  } by {
    if covers(groups[i].cells, from) {
      prove layers.lists(found, from, found[i].before, found[i].after)
      readings_are_outcomes(compared, messages, had, gets, found[i], groups[i], from)
    }
  }

  prove every from: Case {
    if is_consistent(compared.before.rows) {
      groups.count(group => covers(group.cells, from)) == Int(compared.loses_its_message(from))
    }
  } by {
    same_cells_count_the_same(found, groups, from)
    layers_differ_where_messages_do(compared, messages, had, gets, from)
  }
}

proof fn same_cells_count_the_same(found: [Difference], groups: [ChangedGroup], from: Case) {
  require groups.size == found.size
    and every i in 0..found.size { groups[i].cells == found[i].cells }
  claim groups.count(group => covers(group.cells, from)) == layers.times_listed(found, from)

  if found.size > 0 {
    same_cells_count_the_same(found[..found.size - 1], groups[..found.size - 1], from)
  }
}

proof fn readings_are_outcomes(
  compared: Comparison,
  messages: [Frozen<Message>],
  had: Stack,
  gets: Stack,
  difference: Difference,
  group: ChangedGroup,
  from: Case,
) {
  require compared.are_published_layers(had, messages) and compared.are_draft_layers(gets, messages)
  require is_group_of(group, difference, messages)
  require layers.reads(had, from, :message(difference.before))
    and layers.reads(gets, from, difference.after)
  claim gives(compared.before.rows, from, group.before.value)
  claim compared.is_brief_outcome_of(group.after, from)

  prove every layer in gets {
    if covers(layer.cells, from) and layer.message is some(number) {
      number < messages.size and compared.can_get(from, messages[number].value)
    }
  }
}

proof fn layers_differ_where_messages_do(
  compared: Comparison,
  messages: [Frozen<Message>],
  had: Stack,
  gets: Stack,
  from: Case,
) {
  require compared.are_published_layers(had, messages) and compared.are_draft_layers(gets, messages)
  require is_consistent(compared.before.rows)
  claim layers.differs(had, gets, from) == compared.loses_its_message(from)

  if had.first_where(layer => covers(layer.cells, from)) is some(layer)
      and layer.message is some(number) {
    message = messages[number].value
    prove offers_text(had, messages, from, message)
    rules.consistent_means_one_message(compared.before.rows)

    one_text_is_one_number(had, messages, from, number)
    one_text_is_one_number(gets, messages, from, number)
    keeping_a_message(compared, from, message)
  } else {
    prove every row in compared.before.rows {
      not offers_text(had, messages, from, row.message)
        and not gives(compared.before.rows, from, row.message)
    }
  }
}

proof fn one_text_is_one_number(
  stack: Stack,
  messages: [Frozen<Message>],
  from: Case,
  number: Size,
) {
  require is_numbered(stack, messages) and is_number(messages, number)
  claim layers.reads(stack, from, :message(number))
    == (not layers.offers(stack, from, none) and every message: Text {
      offers_text(stack, messages, from, message) == (message == messages[number].value)
    })

  prove every layer in stack {
    if covers(layer.cells, from) and layer.message is some(other) {
      other < messages.size and offers_text(stack, messages, from, messages[other].value)
    }
  }

  prove offers_text(stack, messages, from, messages[number].value)
    == layers.offers(stack, from, number)
}

proof fn keeping_a_message(compared: Comparison, from: Case, message: Text) {
  require every other: Text {
    gives(compared.before.rows, from, other) == (other == message)
  }

  claim compared.loses_its_message(from)
    == not (not compared.can_get_none(from)
      and every other: Text { compared.can_get(from, other) == (other == message) })

  prove gives(compared.before.rows, from, message)
  prove every row in compared.after.rows {
    every to: Case {
      if covers(row.cells, to) { gives(compared.after.rows, to, row.message) }
    }
  }

  prove if compared.changes(from) and not compared.can_get_none(from) {
    not compared.can_get(from, message)
      or any other: Text { other != message and compared.can_get(from, other) }
  }
}
