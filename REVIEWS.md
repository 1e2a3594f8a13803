# Reviews

## 2027-01-07, at 7a5064c
One small bug, in the layout. I found none in the rules, the hiding places, the stock or the record.

### Bugs
**1. At 40 by 12, the log shows no casts, and scrolling can't reach them.**
- Input: in a terminal of 40 by 12, run `tmp/main --hunt --seed 0 --save FILE` with a new file. Cast FISH, PIKE and BOLD, and press Up and Down.
- Right answer: each cast can be scrolled into view. NOTES.md's rule 8 says "Scrolling a panel skips none of it, however short the window is", and the hunt's ticket names 40 by 12 as a size to play at.
- What it did: "Your casts" has only its heading, whatever is pressed, while the panel below has two rows. There's no picture at that size either, so nothing shows the standing nets or the earlier clues.

      ╭ Your casts ──────────────────────────╮
      │     net   he was  changed            │
      ╰─────────────────────────────────────…╯

  It's the same in a single chase, after a hunt is lost, and at 63 by 12, 40 by 11 and 80 by 8. At 40 by 13, 64 by 12 and 80 by 9, every cast can be reached.

### For the owner to decide
I saw each of these. They may be what you want.
- **A save file that's replaced during a hunt is overwritten without warning.** Start a new hunt, copy a backup with a record of 2 reaches in 18 casts over its file, and cast FISH. At the next start there's no record. A file that holds "hello" is overwritten too. So rules 12 and 14 hold only of the file as it was at the start.
- **Deleting the empty `.lock` file during a hunt lets a second hunt in.** The second set a record of 1 reach in 8 casts, and the first one's next cast erased it.
- **A hunt that was saved before the forty words still refuses them,** even if it has no casts yet. That's NOTES.md's open question. The screen says only "WIKI isn't in this river", with no hint that the next hunt will have it.
- **A mistyped word can cost a cast if the stray key isn't A to Z.** Such keys are dropped, so `bo1ld` casts BOLD, and `naïve` casts NAVE. The prompt does show the word that will be cast.

### What I tried
All of it was on the built program, in a real terminal.
- 48 chases and 907 casts, single and in every reach, with the largest and smallest seeds. After each cast, a separate model checked the hiding places, their order, their ways out and the casts left. At each end it checked the route against the clues, the record and the total. Hunts were stopped and resumed at random.
- Every truncation of a 220-byte save, and a flipped bit in each byte. Links to the file and its folder, dangling and looping links, a pipe, a folder, odd and long names, and no HOME.
- A second hunt through a link. A failing save at a catch, at giving up and at Space, and then a working one. An old save, and the hunt after it.
- Closing the terminal, SIGTERM, SIGHUP, SIGKILL, Ctrl-Z, pasted text, Alt keys, and piping the program into itself.
- Windows from 1 by 1 to 300 by 80, paging the hiding places at 15 widths, and a chase of 1,100 casts.

### What's called proved
README.md said more than the claims do in three places. In a scratch copy with the slips of the first two, all 113 claims were still proved. The program as it's committed has neither fault.
- The file: taking a damaged file for a missing one, and writing every save without its record.
- The keys: answering every cast and giving up in a hunt with "couldn't be saved", without trying to save.
- Two chases with the same rules and clues are only proved alike if they have the same word list too.

## 2027-01-07, a second review, at 36ac94d
I looked where the review above didn't, and found two small bugs, both in short windows. Its own bug is still there. I found no wrong clue, and no fault in saving or resuming.

### Bugs
**1. In a short window, the mouse wheel skips rows, and can skip Loki's true hiding place.**
- Input: in a terminal of 40 by 12, run `tmp/main --seed 0`. Cast FISH and press Tab. Turn the wheel over the hiding places, down to the end and back up.
- Right answer: all 1,085 come into view, as they do with Page Down. NOTES.md's rule 8 says "Scrolling a panel skips none of it, however short the window is".
- What it did: each notch moves three rows, though the panel has two. Only 728 words are ever shown, and DAME isn't one of them. Giving up shows that he was at DAME.

  The log does it too. At 40 by 14, 63 by 14 and 80 by 9, after seven casts, the wheel shows only casts 1, 4 and 7. Neither panel skipped anything at 64 by 12, 80 by 11 or 80 by 24.

**2. At 40 by 11, a lost hunt's route can't be seen.** This is close kin to the first review's bug, but in the other panel.
- Input: in a terminal of 40 by 11, run `tmp/main --hunt --seed 0 --save FILE` with a new file. Cast ARMS, EONS, PREY, HASP, JAPE, JADE, DOZE and OOZY. Press Space, then Esc, G, G, and then Page Down.
- Right answer: the route can be scrolled into view, by rule 8.
- What it did: the panel has no rows at all. It's the same at 80 by 7. At 40 by 12 it has one.

      ╭ Loki's route ────────────────────────╮
      ╰──────────────────────────────────────╯

### For the owner to decide
I saw each of these. They may be what you want.
- **A click or a paste leaves "Give up?" waiting for its answer.** Press Esc and G, click outside the question, paste a word, and then type GALA: its G loses the whole hunt. The question does stay on the screen. NOTES.md tells of the paste, but neither it nor README.md says that the game takes the mouse.
- **A start that fails for want of a terminal still begins a hunt.** With no terminal, `--hunt --seed 1` exits with 1, but saves a new hunt. The next `--hunt --seed 0` resumes that one, and ignores its own seed without a word.
- **A hard link to the save file isn't seen as in use.** A second hunt starts on it, and the two names then hold separate hunts. Neither overwrites the other.
- **Narrow windows garble some text.** At 36 columns the top line reads "The Pool, reach 1 of 430 casts le…". At 40, the sentence about a net right on him loses its last word, though the position still shows.

### What I tried
All of it was on the built program, on a pseudo-terminal, with the mouse's reports sent as a terminal sends them.
- 30 hunts that were begun in the build before the forty words (5e6f478), and carried on in this one from a random turn, with random kills. Apart from the picture, all 1,685 screens matched the old build's. 19 of the hunts were won.
- 200 kills during a burst of moves, of which 13 left a save half done. Each time the file was exactly as it is after some number of those moves, the game started on it, and the next save cleared up what was left over.
- A limit on file size, moving the file or its folder during a hunt, a folder, pipe or link in the lock's place, odd forms of HOME and of the options, and `~/.salmon-hunt` as a link.
- Paging the rules, the hiding places and a route of 31 words at every width from 30 to 100, with 16 and 24 rows, against a tall window.
- The wheel, clicks, resizing while scrolled, bursts of keys, control keys, the keypad's Enter, bytes that aren't UTF-8, and NO_COLOR.
- A chase of 5,000 casts, 3,000 chases in one run, and sitting idle. It stayed quick, and each reading of its memory was under 14 MB.

As the issue asked, I didn't check what README.md calls proved.
