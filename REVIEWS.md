# Reviews

## 2027-01-09, at 4c2b0cb

I read all the code, gave the reader about 100 odd texts, and drove the built page in Chromium. On 700 PGN games with joined names and copies, 70 random choices of player, seat, dates, opponent, time control and heart gave the same score, chambers, number of pearls and periods as a separate model. I also tried odd moves in the address, typing dates, sorting, joining and parting names, Undo, two tabs, full storage, and files of up to 10 MB or 40,000 games. None of those files took over 3 s to open or save.

### Bugs, worst first

**1. After a save that didn't fit, a tab erases another tab's saved games without asking.**

1. In tab A, save `Ada vs Ben: e4 1-0`. Edit again, add a PGN file of 5.8 MB, and save. The page says that it couldn't be saved.
2. In tab B, add the line `Ada vs Cy: d4 0-1`, and save. It's stored.
3. In tab A, edit the games, delete the PGN so that they fit, and save.

- Right: tab A asks "Replace the games from another tab?", as it does when no save has failed, or it keeps the game against Cy.
- Seen: nothing is asked, and the game against Cy is gone from storage and from both tabs. Undo brings back only tab A's large text, so the game can't be recovered.

**2. Two numbered games on one line can count as one, with the wrong result.** Save `Ada vs Ben: 1. e4 e5 1-0`, and choose Edit my games. The caret is at the end of that line. Enter `Ben vs Ada: 1. d4 d5 0-1` there, as a paste would, which gives:

    Ada vs Ben: 1. e4 e5 1-0Ben vs Ada: 1. d4 d5 0-1

- Right: the line is left out with a reason. README.md says so of "two numbered games on one line", and it is if there's a space after `1-0`.
- Seen: "1 game read", with nothing left out. Ada won both games, and has 0% in 1 game, whose moves are e4 › e5 › 1-0Ben › vs › Ada: › d4 › d5.
- These also count as one loss, with no report:

      Ada vs Ben: 1. e4 e5 Ben vs Ada: 1. d4 d5 0-1
      Ada vs Ben: 1. e4 e5 1-0; Ada vs Cy: 1. d4 d5 0-1
      1. e4 e5 win1. d4 d5 loss

**3. A PGN note or comment that's above a game's tags, or below its result, can count as a game.**

    % Round 1 ended 0-1
    [White "Ada"]
    [Black "Ben"]

    1. e4 e5 0-1

- Right: 1 game. README.md says that in PGN a line that begins with `%` is a note.
- Seen: "2 games read", with nothing left out. Anyone has 2 games, and a chamber for the move `%`.
- With `% Ada missed a win` or `; Ada missed a win` on the line below the result instead, a player You appears, with a win. A `{…}` comment that begins on that line is read as records too, so its middle line `held the draw` gives You a draw. A plain `% Round 2` between two games is reported as a record left out.

**4. Once the notice has been dismissed, a later save that doesn't fit isn't reported.** With nothing saved yet, save 5.8 MB of PGN, and dismiss "Your changes couldn't be saved on this device." Edit it down to 5.5 MB, or add a game, and save again.

- Right: the page says that these don't fit either. README.md says "The page tells you if they don't fit".
- Seen: the shell grows with no notice, as if the shorter text had been saved. The browser does still ask before you leave.

### For the owner to decide

I saw each of these. README.md allows them, or doesn't say, but they could mislead or hinder a user.

- **A "Same player" line can fail with no report.** A spreadsheet pads it to `Same player: Ada = AdaL1815,,,`, and then nobody is joined, since the commas are part of the name. The same goes for a `# note` after the last name. A game that's pasted onto the end of the line becomes part of that name, and is lost. Should the dialog list the joined names that no game has?
- **A PGN game can still lose a player, and not be reported.** `[Black "Ada"]`, `[White "Di"]`, a blank line, `[Black "Ed"]` and `1. d4 d5 0-1` give Ed a win over nobody. So does a game whose White tag is on the line of the result above. After a cut, `[White "Ad[White "Di"]` makes a player `Ad[White "Di`. The ticket asks that each later game keep its players or be reported, "wherever the cut falls".
- **Stray tags can claim a game.** `[White "Ada"]` and `[Black "Ben"]`, then a blank line and a PGN game with neither tag, make it a game of theirs.
- **One game from two exports counts twice,** with no remark, if only one has a UTCTime. And two games with one date, players, moves and result count once if only their Event differs.
- **The end of a wrapped game can count as a game.** `Ada vs Ben: e4 e5` above `Nf3 Nc6 1-0` gives a game that opens with Nf3. Only the first line is reported.
- **Other dates and marks become names or moves.** `1/11/2026 Ada vs Ben: e4 1-0` is a game of "1/11/2026 Ada", so Ada loses it from her shell. `1 e4 e5 2 Nf3 +- 1-0` has six moves, `1.5k` loses its `1.`, and `chop wood,loss` has two moves.
- **White always moves first,** so a Go or Othello record in PGN has its seats the wrong way round.
- **Deleting a "Same player" line can change whose results you see.** Choose AdaL1815, add the ticket's line, and delete it in a later edit. The page is then on ada_lovelace. An opponent who was chosen as Rival is left with 0 games when the line's first name changes to Benjamin.
- **A PGN file in Latin-1 is refused,** with a message, if it has a name such as Hübner. That's the PGN standard's own encoding.
- **Typing is slow in a large record.** Each key took about 0.4 s with 2,000 games that have clock times, and 1 s with 6,000.

## 2027-01-09, a second look, at 622a1d3

The code hasn't changed since the review above, so its bugs stand, and aren't repeated. I drove the built page in Chromium, and looked where that review didn't.

- **The drawing.** After each of 110 random bursts of clicks, Back and resizing, with the animation on, the chambers matched a separate model. The larger chambers of a ring had true areas to within 0.3%, and every bead was on its own chamber. A pearl went undrawn only with a move that's too thin to draw.
- **The dialog.** I tried the real clipboard, dropping a file, two Undos in a row, Undo with the dialog open, a frozen tab, and coming Back from another page. Through 45 edits, the count of games agreed with the player and the opponent that were shown as chosen.
- **Reading.** I gave it about 110 more odd texts, and large files that it can't read, such as SGF and JSON. The slowest took 4 s to open. Games of 3,000 moves and a fork with 20,000 moves both worked.

### Bugs, worst first

**5. On a numbered line, the last word of a remark overrules the score.**

    Ada vs Ben: 1. e4 e5 1-0 Ben refused a draw

- Right: a win for Ada, as it is under PGN tags. Or the line is left out with a reason, as `Ada vs Ben: 1. e4 e5 1-0 on time` is. README.md says "only its last word is a result" just of a line with no numbers or tags.
- Seen: "1 game read", with nothing left out. Ada has a draw, whose moves are e4 › e5 › 1-0 › Ben › refused › a.
- Each of these is also counted, with no report:

  | Line | Counted as |
  |-|-|
  | `Ada vs Ben: 1. e4 e5 0-1 # should have been a draw` | A draw, though Ada lost |
  | `Ada vs Ben: 1. e4 e5 * Ben offered a draw` | A draw, though it's unfinished |
  | `Ada vs Ben: 1. e4 e5 1-0 Ben won` | A loss for Ada, though the two results disagree |
  | `Ada vs Ben: 1. e4 e5 1-0 Ada won` | A win, with a third move called `1-0` |

**6. A PGN game with one bad tag is said to be left out, but is counted, without the tags above that one.**

    [White "Ada"]
    [Black "Ben"]
    [FEN "4k3/8/8/8/8/8/8/R3K3 w Q - 0 1"]
    [Round 1]

    1. Ra7 Kd8 1-0

- Right: no game. README.md says that a record that's unclear or from a set-up position is left out, and this one is with `[Round "1"]`.
- Seen: "1 game read, and 1 left out", and line 1 is told to "End it with a result". Anyone has a win that opens with Ra7. With the FEN and Round lines above the players, the win is Ada's.
- An ordinary game loses its players this way. So does one with a tag that's wrapped over two lines, lacks its `]`, or has curly quotation marks. With the bad tag between White and Black, Ben has a loss to nobody, and Ada has no game.

**7. A note after the blank line lets stray tags take from the next game.**

    [Site "Club"]

    # March
    [Date "2026.03.01"]
    [Site "Home"]
    [White "Di"]
    [Black "Ed"]
    1. d4 d5 1-0

- Right: Di's win is dated 2026-03-01, as it is without the note, or with a "Same player" line in its place. README.md says that stray tags take a game's Date "unless a blank line comes between".
- Seen: the game is undated, and only line 1 is reported.
- `[Black "Ada"]`, a blank line, `# March`, and then that game from its White tag on, give no game. The advice is to put a blank line after the stray tags, which is already there. Without the note, Di's win is read.

### For the owner to decide

I saw each of these too.

- **A player called Drew is read as a result.** `Ada vs Drew: 1. e4 e5 Ada beat Drew`, and the row `Ada vs Drew:,e4,e5,Drew`, are draws with no report. With Ben for Drew, a line like the first is reported. And `e4 e5 Black win` is a win for You, though `e4 e5 Black won` is left out.
- **A rare move can take the pearl off the shell.** With 2,000 games of e4 at 80% and 2,000 of d4 at 20%, a pearl is drawn. Add 8 losses with a3, and it's listed as e4 against a3, which is too thin to draw. The shell then has no pearl, and no pearl compares e4 with d4.
- **Stray tags can swallow many games under one report.** `[White "Ada"]`, `[Black "Ben"]`, a blank line and 100 lines of `e4 e5 win` give "0 games read, and 1 left out".
- **Removed games are easy to lose for good.** Remove them, paste and save others, and choose Undo. It says "That can't be undone". A reload also takes Undo away.
- **A day that doesn't exist leaves a date that nobody chose.** With To at 04/15/2026, type 31 for the day. The field gets a red border, but the figures are for games up to April 3, which the page doesn't say.
- **More text can count as a game.** `#note about my win` and `## Games that ended in a draw` are games of You. So is the second line of a row whose quoted cell has a line break, though the first is reported.
- **A PGN game whose only date is its UTCDate is undated,** and its copy is counted, with a remark.
- **Deep in a shell, some text is out of sight.** At 1366 by 768, after 16 moves such as `chop wood`, the trail hides the current move. The card for a chamber low in the shell has its figures cut off by the window.
