{
  "questions": [
    {"id": "violence", "text": "Does the app show violence?"},
    {"id": "violence_intensity", "text": "How intense is the violence?", "options": ["mild", "strong", "graphic"], "asked_if": {"violence": ["yes"]}},
    {"id": "violence_frequency", "text": "How often does violence appear?", "options": ["rarely", "often"], "asked_if": {"violence": ["yes"]}},
    {"id": "violence_context", "text": "In what setting is the violence?", "options": ["cartoon", "realistic", "educational"], "asked_if": {"violence": ["yes"]}},
    {"id": "blood", "text": "Is blood shown?", "asked_if": {"violence_intensity": ["strong", "graphic"]}},
    {"id": "language", "text": "What is the strongest language in the app?", "options": ["none", "mild", "strong"]},
    {"id": "language_frequency", "text": "How often is that language used?", "options": ["rarely", "often"], "asked_if": {"language": ["mild", "strong"]}},
    {"id": "nudity", "text": "Does the app show nudity?"},
    {"id": "nudity_context", "text": "In what setting is the nudity?", "options": ["educational", "artistic", "sexual"], "asked_if": {"nudity": ["yes"]}},
    {"id": "fear", "text": "Could the app frighten a child?", "options": ["no", "slightly", "very"]},
    {"id": "gambling", "text": "Can people gamble in the app?", "options": ["no", "simulated", "real_money"]},
    {"id": "online", "text": "Does the app connect to the internet?"},
    {"id": "chat", "text": "Can people chat in the app?", "options": ["no", "friends_only", "open"]},
    {"id": "chat_moderated", "text": "Is the open chat moderated?", "asked_if": {"chat": ["open"]}},
    {"id": "purchases", "text": "Can people spend real money in the app?"},
    {"id": "loot_boxes", "text": "Can they pay for items that are chosen at random?", "asked_if": {"purchases": ["yes"]}},
    {"id": "location", "text": "Does the app show a person's location to others?", "asked_if": {"online": ["yes"]}}
  ],
  "contradictions": [
    {"when": {"online": ["no"], "chat": ["friends_only", "open"]}, "why": "Chat needs an internet connection."},
    {"when": {"gambling": ["real_money"], "purchases": ["no"]}, "why": "Gambling for real money is spending real money."}
  ],
  "regions": [
    {
      "name": "Northland",
      "bands": ["3", "7", "12", "16", "18"],
      "rows": [
        {"when": {"violence_intensity": ["mild"]}, "band": "7", "notice": "Violence"},
        {"when": {"violence_intensity": ["mild"], "violence_frequency": ["often"], "violence_context": ["realistic"]}, "band": "12"},
        {"when": {"violence_intensity": ["strong"]}, "band": "12", "notice": "Violence"},
        {"when": {"violence_intensity": ["strong"], "violence_context": ["realistic"]}, "band": "16"},
        {"when": {"violence_intensity": ["graphic"]}, "band": "16", "notice": "Violence"},
        {"when": {"violence_intensity": ["graphic"], "violence_context": ["cartoon", "realistic"]}, "band": "18"},
        {"when": {"language": ["mild"]}, "band": "12", "notice": "Bad language"},
        {"when": {"language": ["strong"]}, "band": "16", "notice": "Bad language"},
        {"when": {"nudity_context": ["sexual"]}, "band": "16", "notice": "Sexual content"},
        {"when": {"fear": ["slightly"]}, "band": "7", "notice": "Fear"},
        {"when": {"fear": ["very"]}, "band": "12", "notice": "Fear"},
        {"when": {"gambling": ["simulated", "real_money"]}, "band": "18", "notice": "Gambling"},
        {"when": {"chat": ["open"]}, "band": "12", "notice": "Open chat"},
        {"when": {"purchases": ["yes"]}, "notice": "In-app purchases"}
      ]
    },
    {
      "name": "Westmark",
      "bands": ["Everyone", "10+", "Teen", "Mature", "Adults"],
      "rows": [
        {"when": {"violence_intensity": ["mild"], "violence_frequency": ["often"]}, "band": "10+"},
        {"when": {"violence_intensity": ["strong", "graphic"]}, "band": "Teen", "notice": "Violence"},
        {"when": {"violence_intensity": ["strong"], "violence_frequency": ["often"], "blood": ["yes"]}, "band": "Mature"},
        {"when": {"violence_intensity": ["graphic"]}, "band": "Mature"},
        {"when": {"blood": ["yes"]}, "notice": "Blood"},
        {"when": {"language": ["mild"], "language_frequency": ["often"]}, "band": "10+"},
        {"when": {"language": ["strong"]}, "band": "Teen", "notice": "Strong language"},
        {"when": {"language": ["strong"], "language_frequency": ["often"]}, "band": "Mature"},
        {"when": {"nudity_context": ["artistic"]}, "band": "Teen", "notice": "Nudity"},
        {"when": {"nudity_context": ["sexual"]}, "band": "Mature", "notice": "Nudity"},
        {"when": {"gambling": ["simulated"]}, "band": "Teen", "notice": "Simulated gambling"},
        {"when": {"gambling": ["real_money"]}, "band": "Adults", "notice": "Real gambling"},
        {"when": {"chat": ["friends_only", "open"]}, "notice": "Users interact"},
        {"when": {"location": ["yes"]}, "notice": "Shares location"}
      ]
    },
    {
      "name": "Southport",
      "bands": ["G", "PG", "M", "R18"],
      "rows": [
        {"when": {"violence": ["yes"], "violence_context": ["realistic"]}, "band": "PG"},
        {"when": {"violence_intensity": ["strong", "graphic"]}, "band": "M", "notice": "Violence"},
        {"when": {"violence_intensity": ["graphic"], "violence_frequency": ["often"]}, "band": "R18"},
        {"when": {"language": ["mild", "strong"]}, "band": "PG"},
        {"when": {"nudity_context": ["artistic", "sexual"]}, "band": "M", "notice": "Nudity"},
        {"when": {"fear": ["very"]}, "band": "PG", "notice": "Scary scenes"},
        {"when": {"gambling": ["simulated", "real_money"]}, "band": "R18", "notice": "Gambling"},
        {"when": {"chat": ["open"]}, "band": "PG", "notice": "Online chat"},
        {"when": {"chat": ["open"], "chat_moderated": ["no"]}, "band": "M"},
        {"when": {"loot_boxes": ["yes"]}, "band": "M", "notice": "Paid random items"}
      ]
    }
  ]
}
