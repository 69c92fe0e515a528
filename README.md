# Parley

A terminal editor for a game character's branching conversation.
