# Notes

## Open questions about the spec
- Should a key, click or paste in a window that's too small close "Give up?" or "Quit?"? Rule 9 allows none between the question and its answer, but the ticket says that no input does anything there, and that enlarging shows the game as it was. So it doesn't: the question is shown again, and the next key answers it.

## Rules that must always hold
1. Loki is always at a word in the built-in list, and each move changes exactly one letter.
2. Loki never swims into a standing net, and the standing nets are my last five, or my last four in the Rapids.
3. What I'm told is true: how far my net was from him, which position he changed, and the ways out of each hiding place.
4. I catch him exactly when he has nowhere to go.
5. The route that I see at the end is the one that he swam. It's never rewritten, and I can't see it sooner: until then, the screen tells me nothing about him that the clues don't.
6. The list of hiding places always includes the true one, and he could be at each of them, given all the rules, which in a hunt are that reach's, and what I've been told. It depends on nothing else.
7. A mistyped word costs me nothing, whatever its length, and any word in the chase's list is cast as I typed it.
8. In a window of at least 40 by 12, or 64 by 9, I can scroll to every cast and to all of the other panel, and scrolling by key or wheel skips nothing.
9. A chase under way is given up, or quit from the menu, only when I've been asked and have confirmed it, with no other key, click or paste after the question.
10. Stopping and resuming changes nothing: a hunt goes on exactly as it would have, Loki's later choices included.
11. My casts left are always 30, plus 20 for each of the first three reaches cleared, less every cast made. I never cast with none left.
12. The record never gets worse.
13. Each cast, giving up and each new chase of a hunt is saved before I see its result. If the save fails, the hunt is as it was.
14. A file that isn't a sound saved hunt, or that another hunt is using, is left as it was. Without `--hunt`, no file is touched.
15. No word ever leaves the river, and no word is in it twice.
16. A hunt never overwrites a file that has changed since it last read or wrote it, unless the change comes during the save itself.
17. In a large enough window, the sentence about a cast, a refusal or an ending is whole, as are the casts made, the reach and the casts left. The key help always says what Esc does.

## Other rules that a player would notice
- A turn goes in this order: the new net lands and the oldest is lifted, its distance from Loki is told, and then he moves.
- A net that lands right on Loki frightens him, and only catches him if he has no way out. It then stands like any other.
- A word can be cast again. That uses a turn and another of the standing nets.
- Outside a hunt there's no limit on casts, and no way to lose but giving up.
- The ways out that are listed for a hiding place ignore the oldest of five nets, since it's lifted before he next moves. A frightened Loki counts them in the same way, though he can't swim into any of the five, and he chooses at random among equals. In the Rapids, read four for five.
- Loki is caught when it's his turn and he can't move. If he swims into a dead end by himself, it takes one more cast.
- Enter leaves fewer than four letters at the prompt, to be finished. It empties the prompt of anything else, even a cast that couldn't be saved.
- Ctrl-Z and Ctrl-L count as other keys in the menu and at its questions, so there they only close it.
- Alt with a key counts as Esc and then that key. So Alt-Backspace opens the menu and closes it again, and erases nothing.
- Pasted text never reaches the prompt. A key that the terminal library doesn't know, such as the keypad's 5 without Num Lock, closes the menu or a question like any other.
- The wheel scrolls nothing while the menu or a question is open.
- A panel's border, heading and scrollbar count as the panel, for the wheel.
- In a window that's too small, Ctrl-Z does nothing either.
- Where the key help doesn't fit, "hiding places" becomes "places", and then the keys for scrolling are left out.
- The log leaves out its heading when it has only one row.
- The best score of single chases lasts until the program ends. It isn't saved, and has nothing to do with the hunt's record.
- Between two reaches, the screen names the one that was just cleared. No chase is under way, so there's nothing to give up, and one Q in the menu quits.
- A reach that I gave up before casting is listed at the end with 0 casts.
- The hunt that Space begins takes its seed from Loki's luck in the last one. `--seed` only sets a hunt that's begun as the program starts.
- A hunt keeps the word list that it began with, even if I haven't cast in it yet. Every new hunt and single chase has the whole list.
- A won or lost hunt isn't shown again at the next start. Only its record is kept.
- An empty file isn't a sound saved hunt. The save file's folder has to exist already.
- A hunt marks its file as in use by a lock on an empty file beside it, with `.lock` added to the name, which stays there. A symbolic link counts as the file that it leads to.
- The save file has changed if its bytes differ, whatever its dates say. A folder or a pipe in its place can't be read, so that's a failed save.
- If the disk reports an error when the new save has already replaced the old, it counts as saved, so that the screen agrees with the file.
