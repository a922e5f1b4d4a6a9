{
  "questions": [
    {"id": "violence", "text": "Does the app show violence?"},
    {"id": "intensity", "text": "How intense is it?", "options": ["mild", "strong"],
     "asked_if": {"violence": ["yes"]}},
    {"id": "online", "text": "Does the app connect to the internet?"},
    {"id": "chat", "text": "Does it have open chat?"}
  ],
  "contradictions": [
    {"when": {"online": ["no"], "chat": ["yes"]}, "why": "Chat needs an internet connection."}
  ],
  "regions": [
    {"name": "Northland", "bands": ["3", "7", "12"], "rows": [
      {"when": {"intensity": ["mild"]}, "band": "7"},
      {"when": {"intensity": ["strong"]}, "band": "12", "notice": "Violence"},
      {"when": {"chat": ["yes"]}, "notice": "Open chat"}
    ]}
  ]
}
