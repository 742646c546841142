# Ladder
A terminal editor that draws a ladder diagram from sentences about who sends what to whom.
