# size-budget

Decides which teams' features fit in an app's limited initial download.
