// Decides what each question is answered with.
import ./protocol { Answer, Question }

pub fn answer(question: Question) -> Answer {
  match question {
    :order(first, second) => :ordered(first.order(second))
    :invalid => :invalid
  }
}
