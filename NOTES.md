# Notes

## Rules that must always hold
1. Loki is always at a word in the built-in list, and each move changes exactly one letter.
2. Loki never swims into a standing net, and the standing nets are my last five, or my last four in the Rapids.
3. What I'm told is true: how far my net was from him, which position he changed, and the ways out of each hiding place.
4. I catch him exactly when he has nowhere to go.
5. The route that I see at the end is the one that he swam. It's never rewritten, and I can't see it sooner: until then, the screen tells me nothing about him that the clues don't.
6. The list of hiding places always includes the true one, and he could be at each of them, given all the rules, which in a hunt are that reach's, and what I've been told. It depends on nothing else.
7. A mistyped word costs me nothing, whatever its length, and any word in the chase's list is cast as I typed it.
8. A window of at least 40 by 12, or 64 by 9, hides nothing from me. I can scroll to every cast and to all of the other panel, and scrolling by key or wheel skips nothing. The sentence about a cast, a refusal or an ending is whole, as are the casts made, the reach and the casts left. The key help always says what Esc does.
9. A chase under way is given up, or quit from the menu, only when I've been asked and have confirmed it, with no other key, click or paste after the question. Input in a window that's too small doesn't count, and leaves the question open.
10. Stopping and resuming changes nothing: a hunt goes on exactly as it would have, Loki's later choices included.
11. My casts left are always 30, plus 20 for each of the first three reaches cleared, less every cast made. I never cast with none left.
12. The record never gets worse.
13. Each cast, giving up and each new chase of a hunt is saved before I see its result. If the save fails, the hunt is as it was.
14. A hunt leaves a file as it was if it isn't a sound saved hunt, if another hunt is using it, or if it has changed since this hunt last read or wrote it, unless that change comes during the save itself. Without `--hunt`, no file is touched.
15. No word ever leaves the river, and no word is in it twice.

## Other rules that a player would notice
### The chase
- A turn goes in this order: the new net lands and the oldest is lifted, its distance from Loki is told, and then he moves. He's caught when it's his turn and he can't, so if he swims into a dead end by himself, it takes one more cast.
- A net that lands right on Loki, or on a word that has a net already, uses a turn and one of the standing nets like any other.
- The ways out that are listed for a hiding place are the ones that a frightened Loki counts. Among equals, he chooses at random.
- The best score of single chases lasts until the program ends. It isn't saved, and has nothing to do with the hunt's record.

### The keys and the mouse
- Enter leaves fewer than four letters at the prompt, to be finished. It empties the prompt of anything else, even a cast that couldn't be saved. Pasted text never reaches the prompt.
- In the menu and at its questions, Ctrl-Z, Ctrl-L and a key that the terminal library doesn't know, such as the keypad's 5 without Num Lock, count as other keys, so they only close it. The wheel scrolls nothing there.
- Alt with a key counts as Esc and then that key. So Alt-Backspace opens the menu and closes it again, and erases nothing.
- A panel's border, heading and scrollbar count as the panel, for the wheel.

### The screen
- In a narrow window, the key help's "hiding places" becomes "places", and then its keys for scrolling are left out. In a short one, the log leaves out its heading when it has only one row.

### The hunt
- Between two reaches, the screen names the one that was just cleared. No chase is under way, so there's nothing to give up, and one Q in the menu quits.
- A reach that I gave up before casting is listed at the end with 0 casts.
- The hunt that Space begins takes its seed from Loki's luck in the last one. `--seed` only sets a hunt that's begun as the program starts.
- A hunt's word list is fixed as it begins, even if I haven't cast in it yet.
- A won or lost hunt isn't shown again at the next start. Only its record is kept.

### The save file
- Its folder has to exist already, and an empty file isn't a sound saved hunt. A symbolic link counts as the file that it leads to, and the `.lock` file beside that one stays there after the hunt.
- It has changed if its bytes differ, whatever its dates say. A folder or a pipe in its place can't be read, so that's a failed save.
- If the disk reports an error when the new save has already replaced the old, it counts as saved, so that the screen agrees with the file.
