# size-budget

Decides which teams' features fit in an app's limited initial download. So far no team borrows
another's allowance.
