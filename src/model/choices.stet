// Sets of one question's categories.
import json { Json }
import ./question { max_categories }

// A category's position in its question's list.
pub type Category = Int where 0 <= it < max_categories

// Each category has a bit.
pub type Choices = distinct u64
pub Choices is Json

pub fn Choices.has(self, category: Category) -> Bool { ((u64(self) >> category) & 1) == 1 }

pub fn Choices.empty() -> Choices {
  claim every category: Category { not result.has(category) }

  Choices(0)
}

pub fn Choices.only(chosen: Category) -> Choices {
  claim every category: Category { result.has(category) == (category == chosen) }

  Choices(u64(1) << chosen)
}

// The categories below `count` that pass the test.
pub fn Choices.those(count: Int, is_chosen: pure fn(Category) -> Bool) -> Choices {
  require 0 <= count <= max_categories
  claim every category: Category {
    result.has(category) == (category < count and is_chosen(category))
  }

  var chosen = Choices.empty()
  for next in 0..count {
    if is_chosen(next) { chosen = chosen.union(Choices.only(next)) }
  }

  chosen
}

pub fn Choices.union(self, other: Choices) -> Choices {
  claim every category: Category {
    result.has(category) == (@has(category) or other.has(category))
  }

  Choices(u64(self) | u64(other))
}

pub fn Choices.common(self, other: Choices) -> Choices {
  claim every category: Category {
    result.has(category) == (@has(category) and other.has(category))
  }

  Choices(u64(self) & u64(other))
}

pub fn Choices.without(self, other: Choices) -> Choices {
  claim every category: Category {
    result.has(category) == (@has(category) and not other.has(category))
  }

  Choices(u64(self) & ~u64(other))
}

pub fn Choices.is_empty(self) -> Bool {
  claim result == every category: Category { not @has(category) }

  u64(self) == 0
}

// There's at least one, and each is among a question's first `count` categories.
pub spec fn Choices.is_some_of(self, count: Int) -> Bool {
  not @is_empty() and every category in 0..max_categories { category < count or not @has(category) }
}

pub fn Choices.first(self) -> Category {
  require not @is_empty()
  claim @has(result)

  u64(self).trailing_zeros()
}

// How many of the first `count` categories it has.
pub spec fn Choices.count_below(self, count: Int) -> Int {
  range_list(0, count).count(category => 0 <= category < max_categories and @has(category))
}

pub fn Choices.count(self) -> Int {
  claim result == @count_below(max_categories)

  u64(self).count_ones()
}
