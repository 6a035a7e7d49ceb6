# The Shell of Openings

This page shows where your habits lead in any turn-based board game, and where your fortunes divide. You paste the games that you've played, and they grow into a nautilus. It needs no knowledge of the rules, and your games stay in your browser.

## Running it

You need Stet, and Node 22.15 or later. Stet's pages are experimental, and this one has only been tried in Chromium.

    stet run --watch    # serves it at http://127.0.0.1:8080
    stet test           # runs the tests, many of them in Chromium
    stet prove          # proves the claims
    stet release        # writes the site to site/dist

## Your first shell

The page opens on a sample, whose results and dates are made up. Choose **Paste your games**, paste these five, and choose **Grow the shell**.

    Ada vs Ben: e4 e5 Nf3 1-0
    Ada vs Cy: e4 e5 Bc4 1-0
    Ada vs Ben: e4 c5 draw
    Ada vs Cy: d4 d5 0-1
    Ada vs Ben: d4 Nf6 Ben won

Each line has the players, the moves and the result. The player who's named first moved first, and `1-0` means that they won.

1. The page takes Ada's side, since she played the most. It says "50% of the points in 5 games", because a draw is half a point.
2. **Next moves** lists e4 with 3 games at 83%, and d4 with 2 games at 0%. Her habit leads to e4 › e5.
3. Open **Pearls**, and slide "At least 8 games each" down to 2. A pearl appears, for e4 at 83% against d4 at 0%.
4. Click the chamber for e4. It unfurls into a shell of its own, with "83% of the points in 3 games".
5. Choose Ben under **Results for**. After e4, he has "25% of the points in 2 games".

The moves that your games share wind into the shell's heart, and each ring outward is one move later. In a ring, a chamber's area is its share of the games, and its color runs from coral for losing to sea green for winning. A gold lip marks games that end. A white pearl strung to a black one marks a well-tested move that did far better than an alternative.

Point at a chamber for its figures. To go back, click the heart or the trail above the shell, or use the browser's Back. **Games here** lists the games behind a count, and **Narrow or compare** picks some of them.

For your own games, you can also paste straight onto the page, or add a UTF-8 file. It may have PGN from a chess site, a spreadsheet's rows, or lines like these:

    # A line that begins like this is a note.
    2026-03-01 Ben vs AdaL: 1. d4 d5 2. c4 AdaL won
    e4 c5 1/2-1/2
    chop wood, fish, build hut, loss
    chop wood,fish,plow,win,,
    Same player: Ada = AdaL

When the page leaves a record out, it says which and why. But it can also misread one with no warning, so look through the [limits](#limits) before you rely on a figure.

## What's proved, and what's only tested

The proofs are about the games as they were read from your text, so a record that's misread can still give a wrong figure.

- **Each chamber counts exactly the games that begin with its sequence, including those that end there.** Its wins, draws, losses and ended games are those of the chosen side. Each next move is listed once, in [order](#ties), and the next moves' games and those that end add up to the chamber's. The list of games behind a count is only tested.
- **Results are shown from the selected player's side.** Each game that they played is counted once, and no other is. A game is a win just if they won, and a draw just if nobody did. Choosing a seat keeps just the games from that seat, and so leaves out one that doesn't say who moved first. If the page asks for a side that has games, that side is shown. If just the player has any, it's still that player, even if their name's case has changed. Which side it asks for, at first and after a reload, an edit or Undo, is only tested.
- **A pearl appears only where both compared moves have enough recorded games.** They follow the same beginning, and their results are exact. The move that's called better scored more, by at least the gap that you asked for. The two settings, and where the beads are drawn, are only tested.
- **No pearl is missed.** From the heart onward, each fork with such a pair has just one pearl, for the highest and the lowest scores among the moves with enough games. The pearls are in [order](#ties). That the list shows them all is only tested.
- **The shell shows each sequence that there's room for, once.** A played sequence has just one chamber if it's within the rings and has at least 1 in 400 of the heart's games, and no other has one. Its share of a ring lies within the chamber that it flares from, and doesn't overlap its neighbors or the games that end. The number of rings, and drawing those shares as a spiral with true areas, are only tested.
- **The shell and the lists beside it are about the same games.** The heart is the longest beginning of the address's moves that the side has played, and the trail has each step to it. The lists stop at the same move, with the same results. Keeping the moves in the address, and giving both the same games and moves, are only tested.
- **Habit follows the most played moves, whether yours or your opponents'.** Each of its moves was played at that point more than once, and more than any other. It goes on until there's no such move.
- **Rounding doesn't flatter.** A score is 100% only if every game was won, and 0% only if every one was lost. Otherwise it's the nearest percent from 1 to 99, and a half rounds up. The colors and the bars are only tested.
- **Narrowing shows what you'd have with only the games that match.** It keeps just the side's games that meet all that's set, in order, and From and To include their days. With nothing set, it keeps them all. The other rules then hold for those games. That the page grows everything from them is only tested, as are its choices, keeping and clearing those, and the numbers beside Clear.
- **Before, since and undated add up to the whole.** For any sequence, each part's wins, draws and losses are those of its games, with the day itself under since. That the summary and each row show the parts for their own moves is only tested.
- **A name means one player.** No game has one name on both sides, and each player has one spelling, whatever the case. The count beside a name under "Results for" is that player's games. It's only tested that the first spelling is the one kept, and that a game with one name on both sides is reported.
- **Names that are [joined](#one-player-under-several-names) are one player, and nobody else is touched.** A line's names are all shown as the first name of the earliest line that they're joined to, and no names are joined unless a chain of lines links them. A name that's on no line stays as it is. Joining changes nothing in a game but its names. It keeps every game, apart from reporting one that would have one player on both sides. It's only tested that every game goes through that step, that those lines don't change how the games around them are read, and which opponent stays chosen.
- **No two counted games are [copies](#games-that-are-there-twice) of each other.** The step that skips copies keeps the first of each, in order, and skips nothing else, so adding a copy changes nothing. It's only tested that every game reaches that step, what makes a date full, and the dialog's numbers of copies, like games and variants.

**Reading is almost all only tested.** It's proved that no two counted games begin on the same line, and that each report names a line of your text. Tests check a record's date, players, moves, winner and tags. Generated games have to read the same with commas or tabs, with or without a date, annotations or quoted cells, and as PGN. They're also cut short, broken in two, pasted onto each other, followed by remarks and given each kind of bad tag, to check that the damage is reported and the games around it still count. Those tests leave out the cases under [Limits](#limits).

**No claim covers what the page draws or saves,** or what it passes to the rules. The page tests read back its figures against answers that were worked out by hand, including the example above, and one uses 3,000 full-length games. Others try drawn runs of saves, full storage, Undo and another tab's saves.

**No claim says that a call ends or never panics.** Sums and indexes that the compiler can't prove safe are checked as the page runs, and so are the ranges of the pearls' two settings.

**The build refuses any Stet code that makes a request** or loads from an address, by a limit in package.stet. The address keeps the moves that lead to the heart after its `#`, so the site that serves the page isn't sent them. That's only tested, and anyone that you give the link to can read them.

## How games are read

### Names and results

- A result can name a player from its own line, as in `Ada won`, `Ben lost` or `Ada drew`.
- With no names, `win`, `loss` and `draw` are the results of a player called You, who may have moved first or second. A game with a score and no names is under Anyone.
- Moves are compared exactly, so `bxc4` isn't `Bxc4`.
- A line without names is left out if it seems to have a heading, which is when it has the word "vs", or its first colon has a space or a tab after it. A colon that ends a row's second or later cell is part of that move. If a move of yours looks like a heading, begin the line with names.
- A record that's unclear, unfinished or from a set-up position is left out.

### Dates

A date is a real day. It has a four-digit year from 0001, and then a month and a day of one or two digits each, with dashes, dots or slashes between them. A PGN game takes its date from its Date tag.

A line may begin with a date, followed by a space, a comma or a tab. The rest is read as if it stood alone. If that's PGN, the line's date is used unless the Date tag has one.

- On a row, the date may follow empty cells, and may be quoted, by itself or with the rest of its cell. On any other line, a quoted date is a move.
- A line with an impossible date, such as `2026-02-29`, is left out. So is a date that's alone, or has only a note after it, and that isn't a broken game.

### What divides the moves

Commas and tabs let a move have several words. The first of these that fits a line decides, and ⇥ stands for a tab.

| If | Then | Example | Its moves |
|-|-|-|-|
| The result comes after a tab, with or without spaces | Tabs divide the moves, and every comma is part of one. | `3,4⇥5,5⇥win` | 3,4 › 5,5 |
| The result comes straight after a comma, with no space | Every comma divides them. | `chop wood,fish,win` | chop wood › fish |
| There's a comma and a space between two moves | Those commas divide them, and one with no space after it is part of a move. | `3,4, 5,5, win` | 3,4 › 5,5 |
| There's a space between two moves | Spaces divide them, and a comma is part of a move. | `3,4 5,5 win` | 3,4 › 5,5 |
| None of those fits | Commas divide them. | `e4,e5 win` | e4 › e5 |

The first two are rows of cells. Spaces around a cell don't count, and empty cells are skipped, before the result and after it. After any date and any names with their colon, each cell before the result is a move. But if just one cell comes before the result, or the line's only comma is just before it, the last three rules apply, unless a move is quoted.

### Quoted cells

On a row, any cell may be in double quotation marks, even one with the names or the result. The marks aren't part of it, and a comma or a tab inside doesn't divide it, so `"e4 e5",win` has one move. Inside, `""` stands for one mark, a tab is read as a space, and the rules for headings and annotations still hold.

- The first move may be quoted with the names or after them, as in `"Ada vs Ben: e4"` or `Ada vs Ben: "e4"`.
- A mark stays in its move if the cell doesn't begin with one, as in `say "go"`, or goes on after the closing mark, as in `"go" now`. So does every mark on a line that isn't a row, such as `"e4", "e5", win`.
- A row whose quoted cell isn't closed on its line is left out. So is one with `"a, b" c`, where it's unclear whether the comma divides.

### Annotations

A line whose moves are numbered from 1 is read without these. A line with no move numbers keeps them all.

- **A comment** runs from `{` to the next `}`, whatever it holds.
- **A variation** is a round bracket that opens with a move number, such as `(1... c5)`, up to the bracket that closes it. Other round brackets are part of their move, as in `13/7(2)` and `(3.5,4.5)`.
- **A mark** is a `$` and a number, such as `$2`, or any `!` or `?` at the end of a move. The dots in `1. ... e5` are skipped too.

A line with a comment or a variation that isn't closed is left out, and that doesn't run on into the next. Annotations may also stand among the names or after the result. They're skipped before the line is divided, so one in a cell of its own leaves that cell empty. In `a,{note} b`, the comma counts as having a space after it, unless another comma on the line has none.

### Where a line's game ends

A line's result is its last word, with one exception. If its moves are numbered from 1, a score or `*` ends the game wherever it stands, even with punctuation or a word joined to it. Only annotations, empty cells and one full stop may follow. With anything else the line is left out, so put a remark in braces, as in `1-0 {Ben refused a draw}`. But a score or `*` is a move if it's straight after a move number, as the domino is in `2. 0-1` or `2... 0-1`. And a move may begin like one, as `0-10`, `1-0-3` and `*e4` do.

A line is left out for running into another game if any of these holds outside its annotations.

- It has names, and then "vs" among its moves with a colon anywhere later. So `knight vs troll` can be a move, but not before `c3:e5`.
- Its move numbers begin again from `1.` after a higher number, or after a result with or without a space, as in `1-01. d4`. Both moves of a turn may have its number, as in `1. e4 1. e5`, but not if the first is named like a result, as in `1. draw 1. play`. `1... e5` doesn't begin again, and nor does `pay 1.5k`, unless it follows a result or the game's first number is written like `1.11-15`.
- Its first name begins with `1.` and has a result or a higher number, since that's a game with no names.

### PGN

- Tags may share a line with each other, or with the moves.
- Annotations are skipped, and here every round bracket opens a variation. Between a game's first tag and its result, a line that begins with `%` is a note too.
- A game's moves run to its result, which has to agree with its Result tag. A remark after that on the same line is skipped, unless it has a score, a move number, a tag or "vs", when it's reported as a second game.
- Games of every Variant are counted together. If the counted PGN games have more than one, the dialog names each with its number of games. A game whose Variant is missing, blank or `?` is Standard.
- A game with no result stops at a blank line after its moves have begun, or at the next tags. It also stops at a line that has a date or names, or begins again from `1.`, unless that's inside its comment. Any other line is taken for more of it.
- Tags with no moves are strays. They stop at a blank line if the tags straight below it repeat any of them, and otherwise where one of them is repeated, even in the middle of a line. In that second case, some of them may be the next game's. So that game is left out if they have a White or a Black tag that it lacks, even one that says `?`, and even if only its moves are left below them.

### A tag that can't be read

A tag may lack its quotation marks or its `]`, have curly marks, or wrap onto another line. Wherever it stands among a game's tags, that whole game is left out. `[Event "The "Big" Open"]` is a good tag. Since a move may have square brackets too, the page goes by these signs.

- **It's a bad tag anywhere** if its name has a capital and then a quotation mark of any shape, if a good tag follows it on its line, or if it has a value and one of these names: Event, Site, Date, Round, White, Black, Result, FEN, SetUp, Variant, TimeControl, Termination, UTCDate, UTCTime, EndTime, WhiteElo, BlackElo and ECO. So `[Round 1]` as a heading takes a game such as `1. e4 1-0` below it, and `[White pawn] [Black pawn] 1-0` is left out.
- **Another, such as `[Board 1]`,** is one below a game's first tag, or straight above a good tag or one of those. It isn't if unnumbered moves or a result follow on its line. `[Blitz]`, `[chop wood]` and `Round "1"]` are bad tags only below the first.
- **It's part of a game on a line** if names follow it, or unnumbered moves with a comma or a word such as `win`. So `[chop wood], [fish], win` has two moves, as `[3,4] [5,5] win` has. A bad tag doesn't take such a game from the line below either.
- **A game that's cut short in a tag** looks the same, so the PGN game below it is left out too. A blank line straight above that game saves it, if it repeats one of the tags above.

### The end of a broken game

A game without tags may wrap, and PGN may have a blank line among its moves. So when a record with move numbers breaks off before any result or `*`, the page looks at the next line that isn't blank or a note. If that ends in a score, and has no date, names, tags or move numbered 1, it's left out too.

For this rule, a score anywhere in the record is a result, but a word such as `draw` is one only at the end. What's in a comment or a variation doesn't count, except for a score that ends a line without tags.

### One player under several names

A line that begins with `Same player:`, in any case, makes the names after it one player, in the games above it and below. Two or more names follow, divided by `=`, and lines that share a name join up. The page shows the first name as it's written there, even if no game uses it. Your text stays as you wrote it, so deleting the line parts the names again.

- A name's case and the spaces around it don't matter, a run of spaces inside it is one, and a comma is part of it. You is a name like any other, and one that no game has does no harm.
- A line with an empty name, or only one, joins nobody, and is reported. `Ada = ADA` has two, and just sets the spelling.
- The line is no game, and may stand wherever a note may, even inside a PGN game. But between the `{` and `}` of a PGN comment it's only more of the comment, and after a date it isn't such a line.

### Games that are there twice

Once names have been joined, two PGN games are copies if they have a full Date, and agree in players, moves, result, and the tags Date, Site, Round, UTCTime and EndTime. Those tags are compared as they're written, and one that both lack agrees. Other tags and annotations don't matter. A skipped copy stays in your text, and the dialog says how many there are.

A full Date is three numbers above 0, with dots, dashes or slashes between them, so `2026.11.??`, `2026.11` and `2026.00.00` aren't full. That's looser than a [date](#dates), so a game with `2026.02.30` is undated, but its copy is still skipped.

Every other game counts, even a dated line, since two short games can really be alike. The dialog says how many games with no full Date tag have the players, moves and result of an earlier game. It includes a dated line only if the earlier game has the same date, and an undated game whether or not the earlier one has a date.

## More about the page

### The shell and its lists

- A shell shows six rings, or four on a phone. Games with no chamber are still counted, and the lists have every next move.
- A pearl starts at 8 games for each move, and a gap of 25 percentage points before rounding. It's a hint, and not a test of significance. The page doesn't assume that turns alternate, so a pearl may compare your moves or your opponent's.
- Where two chambers are too thin for their beads to sit side by side, the black one moves outward along its own chamber, and may cover that move's name.
- Both tables return to their first page when the heart, the side, the narrowing, the collection or its games change, and they keep their sorting. Games here can be sorted by date, with the undated games last either way.
- The player or the opponent that you've chosen stays chosen when their name is joined to another. If an edit leaves the chosen player's name with no games, the page goes to the busiest of the names that were joined to it.

### Narrowing and comparing

You can set From and To, or choose an opponent, a variant or a time control. The shell, the summary, habit, the pearls and both tables then use only the games that match. The players' counts, the choice of seats and the dialog stay about all the games.

- A date that's half typed or half deleted changes nothing until it's whole or empty.
- While anything is set, the page says how many of the side's games it's showing, beside **Clear**. If none match, it says so, gives no score, and keeps the side.
- Either date leaves out the undated games, and the page then says how many the side has, whatever else is set.
- Each choice lists the values in the side's games, with their counts before narrowing. "Not given" is last, for games with none, and a game on a line has no variant or time control. A time control is PGN's TimeControl as it's written, and a blank or `?` is none.
- Narrowing never changes the address, so if the heart has to fall back, Clear brings back the one that you had.
- Set **Compare at** to a day, and the summary and each next move also give the number and the score of their games before that day, and since. Undated games are a third part, which is shown where there are any. A part with no games has a dash for its score. The shell and the pearls don't change.
- All these choices last through a reload, a change of seat and an edit. A value that no game has any more stays chosen, and is listed with 0 games. Choosing another player or collection clears them, and Anyone counts as another player.

### Ties

- Chambers and next moves come most played first, and then by name. When you sort the table by score, equal scores stay in that order. That the drawing and the table keep it is only tested.
- Variants, opponents and time controls also come most played first, and then by name. Case doesn't matter to an opponent or a variant, even in that order.
- If several moves share the highest or the lowest score at a fork, its pearl takes the one with the most games, and then the first by name.
- The pearl with the widest gap is listed first, measured to a billionth of a point. Of equal gaps, the one whose two moves have more games comes first. After that they go by name, move by move from the start of the game to the better move.

Names go by their characters' codes, so `Nf3` is before `a10`, which is before `a3`.

### Saving

The browser has room for about 5 MB. The page tells you after every save or Undo that doesn't fit, and you can download your games. That notice stays until you dismiss it or a save fits. The browser asks before you leave with games that aren't saved.

- A tab asks before it replaces or removes stored games that another tab has changed, unless your edit began from those. If you decline, they stay, and so does what you typed. Undo asks too, or refuses.
- After a save that didn't fit, a tab goes on showing its own games, and not another tab's, until one fits or it's reloaded. If you agreed to replace the other tab's and yours didn't fit, theirs are still stored, so you're asked again.

## Limits

Each of these can give a wrong or misleading figure, or lose games, and the page doesn't warn you of that.

### On a line

- **Other forms of date aren't recognized,** such as `1/11/2026`, `26-11-01` or `1 Nov 2026`, and nor is a date that isn't first on its line. They're read as moves or as part of a name, and a dotted one such as `1.11.2026` as a numbered move. In a Date tag, they leave the game undated.
- **A time, or any other extra column, becomes a move.** In `2026-11-01 19:30:00,e4,e5,win`, the time is the first move.
- **Other words that aren't moves become moves too,** such as `+-` and the numbers in `1 e4 e5 2 Nf3`. And if a line's first move with a number and a dot is like `1.5k`, it's taken for move 1, `5k`.
- **`chop wood,loss` is two moves,** even among rows where `chop wood` is one, since nothing can tell it from `e4 e5,loss`. Write `"chop wood",loss` to keep it whole.
- **A line that ends in the name Drew is a draw,** as `Ada vs Drew: 1. e4 e5 Ada beat Drew` and `Ada vs Drew:,e4,e5,Drew` are. And `e4 e5 Black win` is a win for You.
- **A remark can set the result.** That happens if the line has no move numbers, or its real result is a word or comes straight after a move number. So `e4 e5 1-0 Ben refused a draw` is a draw.
- **Two games on a line can count as one,** with the second's result. That's when the second has no names and either game has no numbers, as in `e4 wind4 loss`, or when the first has neither, and so becomes part of a name. It's also when the first is unfinished, they don't both have names, and it stops in its first turn or with no space, as in `2. Nf31. d4`.
- **The last line of a wrapped game can count as a game.** It does if the line above has no move number, or if the last has a move numbered 1, as in `1... e5 1-0`, or ends in a word such as `win`. So can the second line of a quoted cell that has a line break.
- **Only a `#` that's alone or has a space after it begins a note.** So `#note about my win` and `## Games that ended in a draw` count as games.
- **Whatever ends a `Same player` line is part of its last name.** So that name isn't joined if a spreadsheet pads the line, as in `Same player: Ada = AdaL,,,`, or if a `# note` follows. A game that's pasted onto the end of the line is lost in that name.

### In PGN

- **White is taken to move first,** which is wrong for Go or Othello.
- **A note or a comment outside a game can count as a game.** A line that begins with `%`, `;` or `{` is read like any other line if it's above a game's tags or below its result, and so is the rest of such a comment. So `% Round 1 ended 0-1` counts, and `; Ada missed a win` is a win for You.
- **A game with only a UTCDate is undated,** and its copies are counted.
- **Copies go only by the tags that are [compared](#games-that-are-there-twice).** One game from two exports counts twice if only one has a UTCTime, and two games count once if only their Event differs.
- **Stray tags join the next PGN game if it has none of their names.** So a stray White or Black can claim it, and a stray Site or Round can make a copy count as another game. They also take any unnumbered lines below them for their moves, so many games such as `e4 e5 win` can go under one report, or into one game.
- **Stray tags that share a name with the next game take its tags above that one,** such as its Date. A blank line between them prevents that, but not if a note follows the blank line. The game may then be undated, or be left out with advice to add the blank line that's already there.
- **A game can lose a player and still count.** It can if it follows stray tags and has a blank line among its own, or if it begins on the line where the game above ended or was cut.
- **Two kinds of bad tag aren't noticed,** so the game counts without that tag. One that's on the line of the result above is taken for a remark, and `[White Cy "Rook"]` for a good tag named `White Cy`.

### On the page

- **A rare move can take a pearl off the shell.** If the best or the worst move at a fork is too thin to draw, its pearl is only in the list, and no pearl compares the fork's larger moves.
- **Typing a day that doesn't exist can leave another date in force.** With To in April, typing 31 for the day gives the field a red border, but the figures are for the games up to April 3.
- **Games that you remove or replace are easy to lose for good.** Undo is only offered for a few seconds, goes at a reload, and refuses once you've saved other games.
- **Two tabs that save within a few milliseconds of each other aren't asked,** since a browser has no lock on its storage.

## The code

The program is in site/src. A subject's tests are in the .tests file that has its name.

| Where | What it has |
|-|-|
| rules/ | These are the rules and their claims: games, joined names, copies, variants, sides, narrowing and its choices, periods, tallies, branches, pearls and chambers. standing.stet is only for proofs. |
| notation/ | reading.stet goes through a text, and gives each record to line.stet or pgn.stet. It has a few claims too. The other files have what both notations share, and mistakes.stet has the advice that users see. |
| notation/line/ | These are the steps that line.stet lists: quotes and annotations, which lookahead.stet applies, and then heading and entry, moves and endings. dated.stet takes a date off first, and broken.stet finds a wrapped game. |
| notation/pgn/ | A record has a header and a movetext. bounds.stet says where one begins and stops, tags.stet reads good and bad tags, and strays.stet has what one record passes to the next. |
| saving.stet | This stores the games and the viewpoint, gives the notice when they don't fit, and asks before replacing another tab's. |
| the rest of the top | This is the page's state. library.stet has the open games and the side, editor.stet the dialog's text, journey.stet the heart, and pearl_finder.stet the pearls and their saved settings. The page tests are here too, and share helpers.tests. |
| drawing/ | This has the spiral's geometry, the camera that unfurls it, names, beads and colors. |
| views/ | This is the markup, each file with its styles. |
| samples/ | These are the two made-up collections. |

The page uses Stet's look, data table, code field, uploads, dialogs, toasts, tabs and icons. Tab leaves the code field, in place of indenting. It does without these parts:

- **zoomable** would compete with unfurling, which is this page's zoom, by its drag and its double click.
- **tooltips** stand beside an element. A chamber can wrap right round the shell, so its card follows the pointer.
- **tree_view** isn't needed, since the shell is the tree, and the table of next moves walks it by keyboard.
- **combobox** isn't needed, since the player or the opponent that you want is nearly always near the top of a plain select, and only one is chosen.
- **The data table's filters** only reach a table's rows, and narrowing has to reach the shell too.
- **panes** and **shortcuts** aren't needed, since the layout has nothing to resize, and there are few commands.
