// The ways to reshape a question, and what each makes of its categories.
import error
import json { Json }
import ./question { Categories, Question, max_categories }
import ./words { Name }
import ./written { invalid }

// Each has the question as it was beforehand.
pub type Reshaping = merge(Merge) | split(Split) | delete(Deletion)

pub Reshaping is Json {
  tag = :member("type")
  is_saved = true
}

pub data Merge { question: Question, categories: Categories, into: Name }
pub data Split { question: Question, category: Name, into: Categories }
pub data Deletion { question: Question }

pub fn Reshaping.question(self) -> Question {
  match self {
    :merge(merge) => merge.question
    :split(split) => split.question
    :delete(deletion) => deletion.question
  }
}

// This doesn't copy the question, as `question` does.
pub fn Reshaping.is_of(self, name: Str) -> Bool {
  match self {
    :merge(merge) => merge.question.name == name
    :split(split) => split.question.name == name
    :delete(deletion) => deletion.question.name == name
  }
}

// Whether someone in the old category `from` can be in the new category `to`.
pub fn Reshaping.becomes(self, from: Name, to: Name) -> Bool {
  match self {
    :merge(merge) if merge.categories.has(from) => to == merge.into
    :split(split) if from == split.category => split.into.has(to)
    :merge(_) | :split(_) => to == from
    :delete(_) => false
  }
}

// Whether it's one of the old categories that can no longer be told apart.
pub fn Reshaping.joins(self, category: Name) -> Bool {
  match self {
    :merge(merge) => merge.categories.has(category)
    :split(_) => false
    :delete(deletion) => deletion.question.categories.has(category)
  }
}

// Whether it's one of the old categories that are merged, split or deleted.
pub fn Reshaping.takes(self, category: Name) -> Bool {
  @joins(category) or (self is :split(split) and category == split.category)
}

// Whether it's one of the new categories that take their place.
pub fn Reshaping.makes(self, category: Name) -> Bool {
  match self {
    :merge(merge) => category == merge.into
    :split(split) => split.into.has(category)
    :delete(_) => false
  }
}

pub spec fn Reshaping.is_valid(self) -> Bool {
  match self {
    :merge(merge) => merge.is_valid()
    :split(split) => split.is_valid()
    :delete(_) => true
  }
}

// Two or more of the question's categories become one, whose name no other has.
spec fn Merge.is_valid(self) -> Bool {
  @categories.size >= 2
    and every name in @categories { @question.categories.has(name) }
    and (@categories.has(@into) or not @question.categories.has(@into))
}

// One of the question's categories becomes two or more, whose names no other has.
spec fn Split.is_valid(self) -> Bool {
  @into.size >= 2
    and @question.categories.has(@category)
    and every part in @into { part == @category or not @question.categories.has(part) }
    and @question.categories.size - 1 + @into.size <= max_categories
}

// Returns the question as it will be, or none if it's deleted. Fails if the request makes no sense.
pub fn Reshaping.reshaped(self) -> Question? {
  claim if succeeds { (result is none) == (self is :delete(_)) }
  claim succeeds == @is_valid()
  claim if succeeds and result is some(after) {
    after.name == @question().name and after.wording == @question().wording
  }

  // Everyone still has a category, and each new category comes from an old one.
  claim if succeeds and result is some(after) {
    every from in @question().categories {
      any to in after.categories { @becomes(from, to) }
    }
  }

  claim if succeeds and result is some(after) {
    every to in after.categories {
      any from in @question().categories { @becomes(from, to) }
    }
  }

  // A split never puts two categories together.
  claim if succeeds and self is :split(split) {
    every a in split.question.categories {
      every b in split.question.categories {
        every to: Name {
          if @becomes(a, to) and @becomes(b, to) { a == b }
        }
      }
    }
  }

  match self {
    :merge(merge) => Question { ..merge.question, categories: merge.new_categories() }
    :split(split) => Question { ..split.question, categories: split.new_categories() }
    :delete(_) => none
  }
}

// The claims about tables go by `becomes`, so these two say who ends up where without it.

// Each named part comes from the split category alone, and the other categories stay themselves.
pub proof fn split_divides_one_category(split: Split) {
  spec change = Reshaping.split(split)
  spec was = split.question.categories
  claim if change.reshaped() returns some(after) {
    every name: Name {
      after.categories.has(name)
        == (split.into.has(name) or (was.has(name) and name != split.category))
    }
  }

  claim if change.reshaped() returns some(after) {
    every from in was {
      every to in after.categories {
        change.becomes(from, to) == (from == if split.into.has(to) { split.category } else { to })
      }
    }
  }
}

// The new category has everyone from the merged ones and nobody else, and the other categories
// stay themselves.
pub proof fn merge_joins_the_named_categories(merge: Merge) {
  spec change = Reshaping.merge(merge)
  spec was = merge.question.categories
  claim if change.reshaped() returns some(after) {
    every name: Name {
      after.categories.has(name)
        == (name == merge.into or (was.has(name) and not merge.categories.has(name)))
    }
  }

  claim if change.reshaped() returns some(after) {
    every from in was {
      every to in after.categories {
        change.becomes(from, to)
          == if to == merge.into { merge.categories.has(from) } else { from == to }
      }
    }
  }
}

// The merged category takes the place of the first of those that it replaces.
fn Merge.new_categories(self) -> Categories {
  if @categories.size < 2 {
    fail invalid("categories", "A merge needs at least two categories.")
  }

  for name in @categories { _ = written.read_category(@question, name, "categories") }
  if @question.categories.has(@into) and not @categories.has(@into) { fail name_is_taken() }

  var names = List<Name>()
  for name in @question.categories {
    names.push_unique(if @categories.has(name) { @into } else { name })
  }

  names
}

// The parts take the place of the category that's split.
fn Split.new_categories(self) -> Categories {
  // No part can be confused with a category that's left alone.
  claim if succeeds {
    every part in @into { part == @category or not @question.categories.has(part) }
  }

  if @into.size < 2 { fail invalid("into", "A split needs at least two parts.") }
  at = written.read_category(@question, @category, "category")
  if @into.any(part => part != @category and @question.categories.has(part)) {
    fail name_is_taken()
  }

  var names = copy @question.categories[..at]
  names.extend(@into)
  names.extend(@question.categories[at + 1..])
  if names.size > max_categories {
    fail error.new(422, "A question may have {max_categories} categories.", code: "too_large")
  }

  names
}

fn name_is_taken() -> error.Error { invalid("into", "Another category has that name.") }
