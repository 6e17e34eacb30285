// One lawyer's answers to the checklist, for one contract with its amendments.
import json { Json }
import ./checklist { Question }
import ./names { Reference }

pub type Note = Text where it.size <= 2_000
pub type Count = Int where it >= 0

// `found` says that the contract has the clause that the question asks about.
pub data Answer { question: Reference, found: Bool, note: Note = "" }
  where not found or not note.is_blank(), "needs a note that says where the clause was found"

// An amendment may be filed while a lawyer reads, so they say how many they read.
pub data Reading { amendments_read: Count = 0, answers: List<Answer> }
pub Reading is Json

// Returns true if this answers each question once, and nothing else.
pub fn Reading.completes(self, checklist: [Question]) -> Bool {
  claim result
    == (@answers.size == checklist.size and every question in checklist {
      any answer in @answers { answer.question == question.id }
    })

  @answers.size == checklist.size
    and checklist.all(question => @answers.any(answer => answer.question == question.id))
}

pub fn Reading.says(self, question: Str, found: Bool) -> Bool {
  claim result == any answer in @answers { answer.question == question and answer.found == found }

  @answers.any(answer => answer.found == found and answer.question == question)
}

// Notes are in each lawyer's own words, so only what they found is compared.
pub fn Reading.differs_from(self, other: Reading) -> Bool {
  claim result == any mine in @answers {
    any theirs in other.answers {
      mine.question == theirs.question and mine.found != theirs.found
    }
  }

  @answers.any(mine => {
    other.answers.any(theirs => mine.question == theirs.question and mine.found != theirs.found)
  })
}

// A clause that the senior found and the reviewer didn't report is always an error.
pub proof fn a_missed_clause_is_an_error(
  check: Reading,
  review: Reading,
  checklist: [Question],
  clause: Answer,
) {
  require review.completes(checklist)
    and any question in checklist { question.id == clause.question }
  require check.answers.has(clause) and clause.found
  require not any answer in review.answers { answer.question == clause.question and answer.found }

  claim check.differs_from(review)
}
