// The ways to reshape a question, and what each makes of its categories.
import error
import json { Json }
import ./question { Categories, Question, max_categories }
import ./words { Name }
import ./written { invalid }

// Each has the question as it was beforehand.
pub type Reshaping = merge(Merge) | split(Split) | delete(Deletion)

pub Reshaping is Json {
  tag = :member("type")
  is_saved = true
}

pub data Merge { question: Question, categories: Categories, into: Name }
pub data Split { question: Question, category: Name, into: Categories }
pub data Deletion { question: Question }

pub fn Reshaping.question(self) -> Question {
  match self {
    :merge(merge) => merge.question
    :split(split) => split.question
    :delete(deletion) => deletion.question
  }
}

// Whether someone in the old category `from` can be in the new category `to`.
pub fn Reshaping.becomes(self, from: Name, to: Name) -> Bool {
  match self {
    :merge(merge) if merge.categories.has(from) => to == merge.into
    :split(split) if from == split.category => split.into.has(to)
    :merge(_) | :split(_) => to == from
    :delete(_) => false
  }
}

// Returns the question as it will be, or none if it's deleted. Fails if the request makes no sense.
pub fn Reshaping.reshaped(self) -> Question? {
  claim if succeeds { (result is none) == (self is :delete(_)) }

  // Everyone still has a category, and each new category comes from an old one.
  claim if succeeds and result is some(after) {
    every from in @question().categories {
      any to in after.categories { @becomes(from, to) }
    }
  }

  claim if succeeds and result is some(after) {
    every to in after.categories {
      any from in @question().categories { @becomes(from, to) }
    }
  }

  // A split never puts two categories together.
  claim if succeeds and self is :split(split) {
    every a in split.question.categories {
      every b in split.question.categories {
        every to: Name {
          if @becomes(a, to) and @becomes(b, to) { a == b }
        }
      }
    }
  }

  match self {
    :merge(merge) => Question { ..merge.question, categories: merge.new_categories() }
    :split(split) => Question { ..split.question, categories: split.new_categories() }
    :delete(_) => none
  }
}

// The merged category takes the place of the first of those that it replaces.
fn Merge.new_categories(self) -> Categories {
  if @categories.size < 2 {
    fail invalid("categories", "A merge needs at least two categories.")
  }

  for name in @categories { _ = written.read_category(@question, name, "categories") }
  if @question.categories.has(@into) and not @categories.has(@into) { fail name_is_taken() }

  var names = List<Name>()
  for name in @question.categories {
    names.push_unique(if @categories.has(name) { @into } else { name })
  }

  names
}

// The parts take the place of the category that's split.
fn Split.new_categories(self) -> Categories {
  // No part can be confused with a category that's left alone.
  claim if succeeds {
    every part in @into { part == @category or not @question.categories.has(part) }
  }

  if @into.size < 2 { fail invalid("into", "A split needs at least two parts.") }
  at = written.read_category(@question, @category, "category")
  if @into.any(part => part != @category and @question.categories.has(part)) {
    fail name_is_taken()
  }

  var names = copy @question.categories[..at]
  names.extend(@into)
  names.extend(@question.categories[at + 1..])
  if names.size > max_categories {
    fail error.new(422, "A question may have {max_categories} categories.", code: "too_large")
  }

  names
}

fn name_is_taken() -> error.Error { invalid("into", "Another category has that name.") }
