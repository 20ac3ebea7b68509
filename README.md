# payoff
Picks an action from a table of payoffs under uncertain conditions, in exact fractions.
