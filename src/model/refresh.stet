// What keeps a stale change from being refreshed.
import error
import ./question { Question }
import ./reshaping { Deletion, Merge, Reshaping, Split }

pub fn cannot_refresh(reason: error.Sentence) -> error.Error {
  error.conflict(reason, code: "cannot_refresh")
}

// The same request, made of the question as it is today. `since` has the reshapings in between.
pub fn repeat(request: Reshaping, since: [Reshaping], today: Question?) -> Reshaping {
  question = today else fail cannot_refresh("Its question has been deleted.")
  for category in request.question().categories {
    if request.takes(category) and since.any(later => later.takes(category)) {
      fail cannot_refresh("One of its categories has been merged, split or deleted.")
    }
  }

  if question.categories.any(category => request.makes(category) and not request.takes(category)) {
    fail cannot_refresh("A name that it needs has been taken.")
  }

  match request {
    :merge(merge) => :merge(Merge { ..merge, question })
    :split(split) => :split(Split { ..split, question })
    :delete(_) => :delete(Deletion { question })
  }
}
