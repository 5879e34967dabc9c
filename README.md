# A Hundred Helping Hands

A terminal game, in which you build up a farm in a village whose only currency is remembered help.
