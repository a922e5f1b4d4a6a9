// Helpers that connect the tests' inputs to the library.
import ./answers { Answer }
import ./model

pub fn from_replies(replies: [model.Reply]) -> List<Answer> {
  replies.map(((question, option)) => Answer { question, option })
}
