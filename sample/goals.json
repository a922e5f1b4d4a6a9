{"at_most": {"Northland": "12"}, "without": {"Southport": ["Online chat"]}, "keep": ["violence_context"]}
