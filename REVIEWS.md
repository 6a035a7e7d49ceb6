# Reviews

## 2027-01-09, at 4c2b0cb

I read all the code, gave the reader about 100 odd texts, and drove the built page in Chromium. On 700 PGN games with joined names and copies, 70 random choices of player, seat, dates, opponent, time control and heart gave the same score, chambers, number of pearls and periods as a separate model. I also tried odd moves in the address, typing dates, sorting, joining and parting names, Undo, two tabs, full storage, and files of up to 10 MB or 40,000 games. None of those files took over 3 s to open or save.

### Bugs, worst first

**1. After a save that didn't fit, a tab erases another tab's saved games without asking.**

1. In tab A, save `Ada vs Ben: e4 1-0`. Edit again, add a PGN file of 5.8 MB, and save. The page says that it couldn't be saved.
2. In tab B, add the line `Ada vs Cy: d4 0-1`, and save. It's stored.
3. In tab A, edit the games, delete the PGN so that they fit, and save.

- Right: tab A asks "Replace the games from another tab?", as it does when no save has failed, or it keeps the game against Cy.
- Seen: nothing is asked, and the game against Cy is gone from storage and from both tabs. Undo brings back only tab A's large text, so the game can't be recovered.

**2. Two numbered games on one line can count as one, with the wrong result.** Save `Ada vs Ben: 1. e4 e5 1-0`, and choose Edit my games. The caret is at the end of that line. Enter `Ben vs Ada: 1. d4 d5 0-1` there, as a paste would, which gives:

    Ada vs Ben: 1. e4 e5 1-0Ben vs Ada: 1. d4 d5 0-1

- Right: the line is left out with a reason. README.md says so of "two numbered games on one line", and it is if there's a space after `1-0`.
- Seen: "1 game read", with nothing left out. Ada won both games, and has 0% in 1 game, whose moves are e4 › e5 › 1-0Ben › vs › Ada: › d4 › d5.
- These also count as one loss, with no report:

      Ada vs Ben: 1. e4 e5 Ben vs Ada: 1. d4 d5 0-1
      Ada vs Ben: 1. e4 e5 1-0; Ada vs Cy: 1. d4 d5 0-1
      1. e4 e5 win1. d4 d5 loss

**3. A PGN note or comment that's above a game's tags, or below its result, can count as a game.**

    % Round 1 ended 0-1
    [White "Ada"]
    [Black "Ben"]

    1. e4 e5 0-1

- Right: 1 game. README.md says that in PGN a line that begins with `%` is a note.
- Seen: "2 games read", with nothing left out. Anyone has 2 games, and a chamber for the move `%`.
- With `% Ada missed a win` or `; Ada missed a win` on the line below the result instead, a player You appears, with a win. A `{…}` comment that begins on that line is read as records too, so its middle line `held the draw` gives You a draw. A plain `% Round 2` between two games is reported as a record left out.

**4. Once the notice has been dismissed, a later save that doesn't fit isn't reported.** With nothing saved yet, save 5.8 MB of PGN, and dismiss "Your changes couldn't be saved on this device." Edit it down to 5.5 MB, or add a game, and save again.

- Right: the page says that these don't fit either. README.md says "The page tells you if they don't fit".
- Seen: the shell grows with no notice, as if the shorter text had been saved. The browser does still ask before you leave.

### For the owner to decide

I saw each of these. README.md allows them, or doesn't say, but they could mislead or hinder a user.

- **A "Same player" line can fail with no report.** A spreadsheet pads it to `Same player: Ada = AdaL1815,,,`, and then nobody is joined, since the commas are part of the name. The same goes for a `# note` after the last name. A game that's pasted onto the end of the line becomes part of that name, and is lost. Should the dialog list the joined names that no game has?
- **A PGN game can still lose a player, and not be reported.** `[Black "Ada"]`, `[White "Di"]`, a blank line, `[Black "Ed"]` and `1. d4 d5 0-1` give Ed a win over nobody. So does a game whose White tag is on the line of the result above. After a cut, `[White "Ad[White "Di"]` makes a player `Ad[White "Di`. The ticket asks that each later game keep its players or be reported, "wherever the cut falls".
- **Stray tags can claim a game.** `[White "Ada"]` and `[Black "Ben"]`, then a blank line and a PGN game with neither tag, make it a game of theirs.
- **One game from two exports counts twice,** with no remark, if only one has a UTCTime. And two games with one date, players, moves and result count once if only their Event differs.
- **The end of a wrapped game can count as a game.** `Ada vs Ben: e4 e5` above `Nf3 Nc6 1-0` gives a game that opens with Nf3. Only the first line is reported.
- **Other dates and marks become names or moves.** `1/11/2026 Ada vs Ben: e4 1-0` is a game of "1/11/2026 Ada", so Ada loses it from her shell. `1 e4 e5 2 Nf3 +- 1-0` has six moves, `1.5k` loses its `1.`, and `chop wood,loss` has two moves.
- **White always moves first,** so a Go or Othello record in PGN has its seats the wrong way round.
- **Deleting a "Same player" line can change whose results you see.** Choose AdaL1815, add the ticket's line, and delete it in a later edit. The page is then on ada_lovelace. An opponent who was chosen as Rival is left with 0 games when the line's first name changes to Benjamin.
- **A PGN file in Latin-1 is refused,** with a message, if it has a name such as Hübner. That's the PGN standard's own encoding.
- **Typing is slow in a large record.** Each key took about 0.4 s with 2,000 games that have clock times, and 1 s with 6,000.
