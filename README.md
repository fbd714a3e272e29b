# Prompt Answer Planner

Turns named answers into the replies that an interactive Python script would ask for. See SPEC.md.
