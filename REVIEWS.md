# Reviews

## 2027-01-07, at 7a5064c
One small bug, in the layout. I found none in the rules, the hiding places, the stock or the record.

### Bugs
**1. At 40 by 12, the log shows no casts, and scrolling can't reach them.**
- Input: in a terminal of 40 by 12, run `tmp/main --hunt --seed 0 --save FILE` with a new file. Cast FISH, PIKE and BOLD, and press Up and Down.
- Right answer: each cast can be scrolled into view. NOTES.md's rule 8 says "Scrolling a panel skips none of it, however short the window is", and the hunt's ticket names 40 by 12 as a size to play at.
- What it did: "Your casts" has only its heading, whatever is pressed, while the panel below has two rows. There's no picture at that size either, so nothing shows the standing nets or the earlier clues.

      ╭ Your casts ──────────────────────────╮
      │     net   he was  changed            │
      ╰─────────────────────────────────────…╯

  It's the same in a single chase, after a hunt is lost, and at 63 by 12, 40 by 11 and 80 by 8. At 40 by 13, 64 by 12 and 80 by 9, every cast can be reached.

### For the owner to decide
I saw each of these. They may be what you want.
- **A save file that's replaced during a hunt is overwritten without warning.** Start a new hunt, copy a backup with a record of 2 reaches in 18 casts over its file, and cast FISH. At the next start there's no record. A file that holds "hello" is overwritten too. So rules 12 and 14 hold only of the file as it was at the start.
- **Deleting the empty `.lock` file during a hunt lets a second hunt in.** The second set a record of 1 reach in 8 casts, and the first one's next cast erased it.
- **A hunt that was saved before the forty words still refuses them,** even if it has no casts yet. That's NOTES.md's open question. The screen says only "WIKI isn't in this river", with no hint that the next hunt will have it.
- **A mistyped word can cost a cast if the stray key isn't A to Z.** Such keys are dropped, so `bo1ld` casts BOLD, and `naïve` casts NAVE. The prompt does show the word that will be cast.

### What I tried
All of it was on the built program, in a real terminal.
- 48 chases and 907 casts, single and in every reach, with the largest and smallest seeds. After each cast, a separate model checked the hiding places, their order, their ways out and the casts left. At each end it checked the route against the clues, the record and the total. Hunts were stopped and resumed at random.
- Every truncation of a 220-byte save, and a flipped bit in each byte. Links to the file and its folder, dangling and looping links, a pipe, a folder, odd and long names, and no HOME.
- A second hunt through a link. A failing save at a catch, at giving up and at Space, and then a working one. An old save, and the hunt after it.
- Closing the terminal, SIGTERM, SIGHUP, SIGKILL, Ctrl-Z, pasted text, Alt keys, and piping the program into itself.
- Windows from 1 by 1 to 300 by 80, paging the hiding places at 15 widths, and a chase of 1,100 casts.

### What's called proved
README.md said more than the claims do in three places. In a scratch copy with the slips of the first two, all 113 claims were still proved. The program as it's committed has neither fault.
- The file: taking a damaged file for a missing one, and writing every save without its record.
- The keys: answering every cast and giving up in a hunt with "couldn't be saved", without trying to save.
- Two chases with the same rules and clues are only proved alike if they have the same word list too.
