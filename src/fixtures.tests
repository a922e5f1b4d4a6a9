// The inputs that several tests share, and helpers that connect them to the library.
import ./answer_lines
import ./answers { Answer }
import ./model
import ./questionnaire { Questionnaire }

pub const sample_json: [u8] = embed "../sample/store.json"

pub fn sample() -> Questionnaire { questionnaire.parse(sample_json) }

// Reads answers that are written as in "violence=yes blood=no".
pub fn said(form: Questionnaire, words: Str) -> List<Answer> {
  answers.in_order(answer_lines.parse(form, words.replace(" ", "\n")))
}

// Reads questions that are written as in "violence blood".
pub fn named(form: Questionnaire, ids: Str) -> List<Size> {
  ids.words().map(id => answer_lines.find_question(form, id))
}

pub fn from_replies(replies: [model.Reply]) -> List<Answer> {
  replies.map(((question, option)) => Answer { question, option })
}

pub fn to_replies(given: [Answer]) -> List<model.Reply> {
  given.map(answer => (answer.question, answer.option))
}

pub const brawler: Str = embed "../sample/brawler.txt"

// What rate says of the sample and those answers.
pub const brawler_rating = """
  Northland: 16 (final)
    Notices: Open chat, Violence
    Kept out of 3 by:
      violence = yes
      chat = open
    Kept out of 7 by:
      violence_intensity = strong
      chat = open
    Kept out of 12 by:
      violence_intensity = strong and violence_context = realistic
  Westmark: Teen (final)
    Notices: Users interact, Violence
    Kept out of Everyone by:
      violence_intensity = strong
    Kept out of 10+ by:
      violence_intensity = strong
  Southport: M (final)
    Notices: Online chat, Violence
    Kept out of G by:
      violence_intensity = strong
      violence_context = realistic
      chat = open
    Kept out of PG by:
      violence_intensity = strong

  """

// A contradiction decides `purchases` once `gambling` is yes.
pub const spending_json = `
  {"questions": [
    {"id": "gambling", "text": "Can people gamble for real money?"},
    {"id": "stakes", "text": "How high are the stakes?", "options": ["low", "high"], "asked_if": {"gambling": ["yes"]}},
    {"id": "purchases", "text": "Can people spend real money?"},
    {"id": "loot_boxes", "text": "Can they pay for random items?", "asked_if": {"purchases": ["yes"]}}
  ], "contradictions": [
    {"when": {"gambling": ["yes"], "purchases": ["no"]}, "why": "Gambling is spending."}
  ], "regions": [{"name": "North", "bands": ["3", "12", "18"], "rows": [
    {"when": {"gambling": ["yes"]}, "band": "18"},
    {"when": {"stakes": ["high"]}, "notice": "High stakes"},
    {"when": {"loot_boxes": ["yes"]}, "band": "12"},
    {"when": {"purchases": ["yes"]}, "notice": "In-app purchases"}
  ]}]}
  `

// A questionnaire with a chain of follow-ups, and these regions.
pub fn with_regions(regions: Str) -> Text {
  start = `
    {"questions": [
      {"id": "violence", "text": "Is there violence?"},
      {"id": "intensity", "text": "How intense is it?", "options": ["mild", "strong"], "asked_if": {"violence": ["yes"]}},
      {"id": "blood", "text": "Is blood shown?", "asked_if": {"intensity": ["strong"]}},
      {"id": "online", "text": "Is it online?"},
      {"id": "chat", "text": "Is there chat?", "options": ["no", "friends", "open"]}
    ], "contradictions": [
      {"when": {"online": ["no"], "chat": ["friends", "open"]}, "why": "Chat needs a connection."}
    ], "regions":
    `
  "{start} [{regions}]}"
}

// A region for `with_regions`, whose last row can never hold.
pub const north_with_a_slip = `
  {"name": "North", "bands": ["3", "16"], "rows": [
    {"when": {"chat": ["open"]}, "band": "16"},
    {"when": {"blood": ["yes"]}, "band": "16"},
    {"when": {"intensity": ["strong", "mild"], "violence": ["no"]}, "band": "16"}
  ]}
  `

pub const chat_json = `
  {"questions": [{"id": "chat", "text": "Does it have open chat?"}],
   "regions": [{"name": "North", "bands": ["3", "12"], "rows": [
    {"when": {"chat": ["yes"]}, "band": "12"}
  ]}]}
  `
