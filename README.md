# Ball by Ball Scoreboard

A commentator's cricket screen for the terminal. SPEC.md says what it is for.
