# Notes

## Open questions about the spec
None.

## Rules that must always hold
1. Loki is always at a word in the built-in list, and each move changes exactly one letter.
2. Loki never swims into a standing net, and the standing nets are my last five.
3. What I'm told is true: how far my net was from him, which position he changed, and the ways out of each hiding place.
4. I win exactly when he has nowhere to go.
5. The route that I see at the end is the one that he swam. It's never rewritten, and I can't see it sooner: until then, the screen tells me nothing about him that the clues don't.
6. The list of hiding places always includes the true one, and he could be at each of them, given all the rules and what I've been told. It depends on nothing else.
7. A mistyped word costs me nothing, whatever its length, and any word in the list is cast as I typed it.
8. Scrolling a panel skips none of it, however short the window is.
9. A chase under way is given up, or quit from the menu, only when I've been asked and have confirmed it.

## Other rules that a player would notice
- A turn goes in this order: the new net lands and the oldest is lifted, its distance from Loki is told, and then he moves.
- A net that lands right on Loki frightens him, and only catches him if he has no way out. It then stands like any other.
- A word can be cast again. That uses a turn and another of the five nets.
- There's no limit on casts, and no way to lose but giving up.
- The ways out that are listed for a hiding place ignore the oldest of five nets, since it's lifted before he next moves. A frightened Loki counts them in the same way, though he can't swim into any of the five, and he chooses at random among equals.
- Loki is caught when it's his turn and he can't move. If he swims into a dead end by himself, it takes one more cast.
- Enter leaves fewer than four letters at the prompt, to be finished. It empties the prompt of anything else.
- Ctrl-Z and Ctrl-L count as other keys in the menu and at its questions, so there they only close it.
- Alt with a key counts as Esc and then that key. So Alt-Backspace opens the menu and closes it again, and erases nothing.
- Pasted text is ignored, as is any key that the terminal library doesn't know, such as the keypad's 5 without Num Lock. Neither closes the menu or a question.
- The best score lasts until the program ends. Nothing is saved.
