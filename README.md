# The Shell of Openings

Paste the games that you've played, at any turn-based board game, and they grow into a nautilus. The moves that they share wind into its heart, and each ring outward is one move later. In a ring, a chamber's area is its share of the games, and its color runs from coral for losing to sea green for winning. A gold lip marks games that end. A white pearl strung to a black one marks a well-tested move that did far better than an alternative.

It's written in Stet, whose pages are experimental, and has only been tried in Chromium. Running it needs Node 22.15 or later.

    stet run --watch    # serves it at http://127.0.0.1:8080
    stet test           # runs the tests, many of them in Chromium
    stet prove          # proves the claims
    stet release        # writes the site to site/dist

## Limits

Each of these can give a figure that misleads, with no warning.

- **White is taken to move first,** which is wrong for Go or Othello.
- **Unquoted, `chop wood,loss` is two moves,** even among rows where `chop wood` is one.
- **A wrapped game with no numbers can't be recognized,** so its last line counts as a game. So does one that has a move numbered 1, such as `1... e5 1-0`, or ends in a word such as `win`, or follows a middle line with no number.
- **A second game or a remark on a line can still give the wrong result,** mostly where the moves have no numbers. See [Two games on one line](#two-games-on-one-line) and [A remark after the score](#a-remark-after-the-score).
- **Stray tags join the next PGN game,** if it has none of their names. A stray Site or Round can then make a copy count as another game. Those that share a name with it take its tags before that one, such as its Date, unless a blank line comes between. If that may have cost it a player, it's [left out](#pgn). But it can still lose one if it has a blank line among its own tags, or begins on the line where the game above was cut.
- **Other forms of date aren't recognized,** such as `1/11/2026`, `26-11-01` or `1 Nov 2026`, and nor is a date that isn't first on its line. On a line, those are read as moves or as part of a name, and a dotted one such as `1.11.2026` as a numbered move. In a Date tag, they leave the game undated.
- **The page doesn't guess at words that aren't moves.** `+-` and the numbers in `1 e4 e5 2 Nf3` all become moves. And if a line's first move with a number and a dot is like `1.5k`, it's taken for move 1, `5k`.

## Using it

The page opens on a sample, whose results and dates are made up. Choose **Paste your games**, or just paste onto the page. Then choose whose results to see, point at a chamber for its figures, and click it to unfurl it. The heart, the trail above the shell and the browser's Back all lead back. Beside the shell are the next moves, the pearls with their settings, and the games behind each count. Both tables return to their first page when the heart, the side, the narrowing, the collection or its games change, and keep their sorting. Games here can be sorted by date, with the undated games last either way.

Write one game to a line, or paste PGN or a spreadsheet's rows, or add a file of any of them.

    # A line that begins like this is a note.
    Ada vs Ben: e4 e5 Nf3 1-0
    2026-03-01 Ben vs Ada: 1. d4 d5 2. c4 Ada won
    e4 c5 1/2-1/2
    chop wood, fish, build hut, loss
    chop wood,fish,plow,win,,
    Same player: Ada = ada_lovelace = AdaL1815

- The player who's named first moved first, and `1-0` means that they won. A result can also name a player, as in `Ada won`, `Ben lost` or `Ada drew`.
- With no names, `win`, `loss` and `draw` are the results of a player called You, who may have moved first or second. A game with a score and no names is under Anyone.
- Moves are compared exactly, so `bxc4` isn't `Bxc4`, but players' names are the same in any case.
- A record that's unclear, unfinished or from a set-up position is left out, as is one with [a bad tag](#a-tag-that-cant-be-read), and the page says which and why. So are [two games on one line](#two-games-on-one-line). With no numbers or tags, only a line's last word is a result.

### Saving

Your games stay in this browser, which has room for about 5 MB. The page tells you after every save or Undo that doesn't fit, and you can download them. That notice stays until you dismiss it or a save fits. The browser asks before you leave with games that aren't saved.

- A tab asks before it replaces or removes stored games that another tab has changed, unless your edit began from those. If you decline, they stay, and so does what you typed. Undo asks too, or refuses.
- After a save that didn't fit, a tab goes on showing its own games, and not another tab's, until one fits or it's reloaded. If you agreed to replace the other tab's and yours didn't fit, theirs are still stored, so you're asked again.
- A browser has no lock on its storage, so if two tabs save within a few milliseconds of each other, neither is asked.

### One player under several names

A line that begins with `Same player:`, in any case, makes the names after it one player, in the games above it and below. Two or more names follow, divided by `=`. The page shows the first as it's written there, even if no game uses it. Your text stays as you wrote it, so deleting the line parts the names again.

- A name's case and the spaces around it don't matter, and a run of spaces inside it is one. A comma is part of it. You is a name like any other, and one that no game has does no harm.
- Lines that share a name join up, under the first name of the earliest.
- A line with an empty name, or only one, joins nobody, and is reported. `Ada = ADA` has two, and just sets the spelling.
- The line is no game, and may stand wherever a note may, even inside a PGN game. But between the `{` and `}` of a PGN comment it's only more of the comment, and after a date it isn't such a line.
- A result such as `Ada won` has to use a name from its own line.
- A game between two names of one player is left out with a reason. [Copies and like games](#games-that-are-there-twice) are looked for after the names are joined.
- The player or the opponent that you've chosen stays chosen when their name is joined to another. If an edit leaves the chosen player's name with no games, the page goes to the busiest of the names that were joined to it.

### Narrowing

Open **Narrow or compare** to set From and To, which include their days, or to choose an opponent, a variant or a time control. A game has to meet all that are set.

- The shell, the summary, habit, the pearls and both tables use only the games that match. The players' counts, the choice of seats and the dialog stay about all the games.
- A date that's half typed or half deleted changes nothing until it's whole or empty.
- While anything is set, the page says how many of the side's games it's showing, beside **Clear**. If none match, it says so, gives no score, and keeps the side.
- Either date leaves out the undated games, and the page then says how many the side has, whatever else is set.
- Each choice lists the values in the side's games, with their counts before narrowing, most first and then by name. "Not given" is last, for games with none, and a game on a line has no variant or time control. Case doesn't matter to an opponent or a variant, even in that order. A time control is PGN's TimeControl as it's written, and a blank or `?` is none.
- The heart is the longest beginning of the address's moves that a matching game has. Narrowing never changes the address, so Clear brings back the heart that you had.
- Your choices last through a reload, a change of seat and an edit. A value that no game has any more stays chosen, and is listed with 0 games. Choosing another player or collection clears them, and Anyone counts as another player.

### Before and since

Set **Compare at** to a day, and the summary and each of the next moves also give the number and the score of their matching games before that day, and since, which includes it. Undated games are a third part, which is shown where there are any. A part with no games has a dash for its score. The shell and the pearls don't change. The day is kept and cleared with the narrowing.

### Dates

A date is a real day: a four-digit year from 0001, and a month and a day of one or two digits each, with dashes, dots or slashes between them. A PGN game without one in its Date tag is undated.

A line may begin with a date, before any names, followed by a space, a comma or a tab. The rest is read as if it stood alone, so `2026-11-01,chop wood,loss` has two moves. But it's never the end of a broken game, or more of a PGN game, unless it's inside that game's comment.

- On a row, the date may follow empty cells, and may be quoted, by itself or with the rest of its cell. On any other line, a quoted date is a move.
- A line with an impossible date, such as `2026-02-29`, is left out with a reason. So is a date that's alone, or has only a note after it, and that isn't a broken game.
- If the rest is PGN, the line's date is used unless the Date tag has one.

### What divides the moves

Commas and tabs let a move have several words. The first of these that fits a line decides.

| If | Then | Example | Its moves |
|-|-|-|-|
| The result comes after a tab, with or without spaces | Tabs divide the moves, and every comma is part of one. | `3,4⇥5,5⇥win` | 3,4 › 5,5 |
| The result comes straight after a comma, with no space | Every comma divides them. | `chop wood,fish,win` | chop wood › fish |
| There's a comma and a space between two moves | Those commas divide them, and one with no space after it is part of a move. | `3,4, 5,5, win` | 3,4 › 5,5 |
| There's a space between two moves | Spaces divide them, and a comma is part of a move. | `3,4 5,5 win` | 3,4 › 5,5 |
| None of those | Commas divide them. | `e4,e5 win` | e4 › e5 |

The first two are rows of cells, and ⇥ stands for a tab. Spaces around a cell don't count, and empty cells are skipped, before the result and after it. A date may come first, and then names, with their colon. Each remaining cell before the result is a move, so leave out any other columns.

Nothing can tell `chop wood,loss` from `e4 e5,loss`. So where just one cell comes before the result, or a line's only comma is just before the result, the line is read by the last three rules, and its words are separate moves: chop › wood. To keep the move whole, quote it: `"chop wood",loss`.

A line without names is left out if it seems to have a heading, which is when it has the word "vs", or its first colon has a space or a tab after it. A colon that ends a row's second or later cell is part of that move. If a move of yours looks like a heading, begin the line with names.

### Quoted cells

On a row, any cell may be in double quotation marks, also one with the names or the result. The marks aren't part of it, a comma or a tab inside doesn't divide it, and `""` inside stands for one mark. A tab inside is read as a space. The rules for headings and annotations hold inside the marks too.

- A quoted move stays whole, even if it's the only one. So `"e4 e5",win` has one move. A line with a quoted move is also read by its cells if its only comma is just before the result.
- The first move may be quoted with the names or after them: `"Ada vs Ben: e4"` or `Ada vs Ben: "e4"`.
- A mark stays in its move if the cell doesn't begin with one, as in `say "go"`, or goes on after the closing mark, as in `"go" now`. So does every mark on a line that isn't a row, such as `"e4", "e5", win`.
- A row whose quoted cell isn't closed on its line is left out. So is one with `"a, b" c`, where it's unclear whether the comma divides.

### Annotations

On a line whose moves are numbered from 1, these are skipped, as they are under PGN tags. A line with no move numbers keeps them all.

- **A comment** runs from `{` to the next `}`, whatever it holds.
- **A variation** is a round bracket that opens with a move number, such as `(1... c5)`, up to the bracket that closes it. Other round brackets are part of their move, as in `13/7(2)` and `(3.5,4.5)`.
- **A mark** is a `$` and a number, such as `$2`, or any `!` or `?` at the end of a move. The dots in `1. ... e5` are skipped too.

A line with a comment or a variation that isn't closed is left out, and that doesn't run on into the next. Annotations may also stand among the names or after the result. They're skipped before the line is divided, so one in a cell of its own leaves that cell empty. In `a,{note} b`, the comma counts as having a space after it, unless another comma on the line has none.

### Two games on one line

A line without tags is left out, as running into another game, if any of these holds outside its annotations.

- It has names, and then "vs" among its moves with a colon anywhere later. So `knight vs troll` can be a move, but not before `c3:e5`.
- Its move numbers begin again from `1.` after a higher number, or after a result with or without a space, as in `1-01. d4`. Both moves of a turn may have its number, as in `1. e4 1. e5`, but not if the first is named like a result, as in `1. draw 1. play`.
- Its first name begins with `1.` and has a result or a higher number, since that's a game with no names.

`1... e5` doesn't begin again, and nor does `pay 1.5k`, unless it follows a result or the game's first number is written like `1.11-15`.

Other games that share a line still count as one, with the second's result. That's when the second has no names and either game has no numbers, as in `e4 wind4 loss`, or when the first has neither, and so becomes part of a name. It's also when the first is unfinished, they don't both have names, and it stops in its first turn or with no space, as in `2. Nf31. d4`.

### A remark after the score

On a line without tags whose moves are numbered from 1, a score or `*` is a move only straight after a move number, as the domino is in `2. 0-1` or `2... 0-1`. Anywhere else it ends the game, even with punctuation or a word joined to it. Only annotations, empty cells and one full stop may follow. With anything else the line is left out, so put a remark in braces: `1-0 {Ben refused a draw}`.

- A move may still begin like one, as `0-10`, `1-0-3` and `*e4` do.
- A word such as `draw` or `win` is a result only at the line's end, and so is a score on a line with no numbers, or straight after one. A remark after those is still read as moves, and its last word as the result, as in `e4 e5 1-0 Ben refused a draw`.

### PGN

- Tags may share a line with each other, or with the moves. A line that begins with `%` is a note there too.
- A game's moves run to its result, which has to agree with its Result tag. A remark after that on the same line is skipped, unless it has a score, a move number, a tag or "vs", when it's reported as a second game.
- Games of every Variant are counted together. If the counted PGN games have more than one, the dialog names each with its number of games, most first and then by name. Case doesn't matter, even to that order. A game whose Variant is missing, blank or `?` is Standard.
- A game with no result is reported. It stops at a blank line after its moves have begun, at the next tags, or at a line that has a date or names or begins again from `1.`. Any other line before then is taken for more of it. Tags with no moves stop at a blank line if the tags after it repeat any of them.
- Otherwise such stray tags stop where one of them is repeated, and some of them may be the next game's. So that game is left out with a reason if they have a White or a Black tag that it lacks, even one that says `?`. That includes a repeat in the middle of a line, even if only the game's moves are left below it.

### A tag that can't be read

A tag may lack its quotation marks or its `]`, have curly marks, or wrap onto another line. Wherever it stands among a game's tags, that whole game is left out with a reason. `[Event "The "Big" Open"]` is a good tag. Since a move may have square brackets too, the page goes by these signs.

- **It's a bad tag anywhere** if its name has a capital and then a quotation mark of any shape, if a good tag follows it on its line, or if it has a value and one of these names: Event, Site, Date, Round, White, Black, Result, FEN, SetUp, Variant, TimeControl, Termination, UTCDate, UTCTime, EndTime, WhiteElo, BlackElo and ECO. So `[Round 1]` as a heading takes a game such as `1. e4 1-0` below it, and `[White pawn] [Black pawn] 1-0` is left out.
- **Another, such as `[Board 1]`,** is one below a game's first tag, or straight above a good tag or one of those. It isn't if unnumbered moves or a result follow on its line. `[Blitz]`, `[chop wood]` and `Round "1"]` are bad tags only below the first.
- **It's part of a game on a line** if names follow it, or unnumbered moves with a comma or a word such as `win`. So `[chop wood], [fish], win` has two moves, as `[3,4] [5,5] win` has. A bad tag doesn't take such a game from the line below either.
- **A game that's cut short in a tag** looks the same, so the PGN game straight below it is left out too. A blank line between them saves that game, if it repeats one of the tags above.
- **These aren't noticed,** so the game counts without that tag: one that's on the line of the result above, where it's a remark, and `[White Cy "Rook"]`, which is a good tag named `White Cy`.

### The end of a broken game

A game without tags may wrap, and PGN may have a blank line among its moves. So when a record with move numbers breaks off before any result or `*`, the page looks at the next line that isn't blank or a note. If that ends in a score such as `1-0`, and has no date, names, tags or move numbered 1, it's left out too, with a reason.

A score anywhere in the record is a result, but a word such as `draw` is one only at the end. What's in a comment or a variation doesn't count, except for a score that ends a line without tags.

### Games that are there twice

Two PGN games are the same game when they have a full Date, and agree in players, moves, result, and the tags Date, Site, Round, UTCTime and EndTime. Those tags are compared as they're written, and one that both lack agrees. Other tags and annotations don't matter. A full Date is three numbers above 0, with dots, dashes or slashes between them, so `2026.11.??`, `2026.11` and `2026.00.00` aren't full. That's looser than a [date](#dates), so a game with `2026.02.30` is undated, but its copy is still skipped.

Only the first copy is counted. The others stay in your text, and the dialog says how many were skipped.

Every other game counts, even a dated line, since two short games can really be alike. The dialog says how many games with no full Date tag have the players, moves and result of an earlier game. It includes a dated line only if the earlier game has the same date, and an undated game whether or not the earlier one has a date.

## The rules that it keeps

The claims are in site/src/rules, and a few are in site/src/notation. They're about the games as they were read from your text, so a record that's misread can still give a wrong figure. The gaps that all the rules share are [below the table](#where-the-proofs-stop).

| Rule | Proved | Only tested |
|-|-|-|
| Each chamber counts exactly the games that begin with its sequence, including those that end there. | Every chamber's wins, draws, losses and number of ended games are those of the chosen side's games that begin that way. Each next move is listed once. The next moves' games and the games that end add up to the chamber's. | The list of games behind a count. |
| The shell shows each sequence that there's room for, once. | A played sequence has just one chamber if it's within the rings and has at least 1 in 400 of the heart's games, and no other has one. Each chamber's share of a ring lies within the chamber that it flares from, and doesn't overlap its neighbors or the games that end. | The number of rings, and drawing those shares as a spiral with true areas. |
| The shell and the lists beside it are about the same games. | The heart is the longest beginning of the moves in the address that the side has played, and the trail has each step to it. The lists stop at the same move, with the same results. | Keeping the moves in the address, and that the page gives both the same games and moves. |
| Results are shown from the selected player's side. | Each game that they played is counted once, and no other is. Choosing a seat keeps just the games from that seat, and so leaves out one such as `e4 win` that doesn't say who moved first. A game is a win just if they won, and a draw just if nobody did. If the page asks for a side that has games, that side is shown. If just the player has any, it's still that player, even under a name whose case has changed. | Which side the page asks for: at first, and after a reload, an edit or Undo. Joining or parting names [can change it](#one-player-under-several-names). |
| A PGN game with a full Date counts once, if its copies' tags agree. | No two such games are both counted if they agree in players, moves, result, Date, Site, Round, UTCTime and EndTime. The step that skips copies keeps the first of each, in order, and skips nothing else, so adding a copy changes nothing. Two exports of one game both count if they differ in any of those. | Reading those tags, what makes a date full, that every game that's read reaches that step, and the dialog's numbers of copies, like games and variants. |
| Narrowing shows what you'd have with only the games that match. | The games that are kept are just the side's that meet all that's set, in order, with From and To including their days. With nothing set, all of the side's are kept. The other rules then hold for those games, as for any. | Reading dates and time controls, that the page grows everything from the games that are kept, the lists of choices, the numbers beside Clear, and keeping and clearing the choices. |
| Before, since and undated add up to the whole. | For any sequence, each part's wins, draws and losses are those of its games, with the day itself under since. The three add up to the sequence's wins, draws and losses. | That the summary and each row show the parts for their own moves. |
| A name means one player. | No game has one name on both sides, and each player has one spelling, whatever the case. Under "Results for", the count beside a name is that player's games. | That a game with one name on both sides is reported, and that the first spelling is the one kept. |
| Names that are joined are one player, and nobody else is touched. | A line's names are all shown as the first name of the earliest line that they're joined to, and no names are joined unless a chain of lines links them. A name that's on no line stays as it is. The step that joins them changes nothing in a game but its names, and keeps every game, apart from reporting one that would have one player on both sides. | Reading the lines, and that they don't change how the games around them are read. That every game goes through that step, before copies are skipped. Which opponent stays chosen. |
| A pearl appears only where both compared moves have enough recorded games. | Its two moves follow the same beginning, each has at least the number of games that you asked for, and their results are exact. The move that's called better scored more, by at least the gap that you asked for. | The two settings, and where the beads are drawn. |
| No pearl is missed. | From the heart onward, each fork with such a pair has just one pearl. It's for the highest and the lowest scores among the moves with enough games. The pearls are in order, and ties go as [Ties](#ties) says. | That the list shows them all. |
| Habit follows the most played moves, whether yours or your opponents'. | Each of its moves was played at that point more than once, and more than any other. It goes on until there's no such move. | |
| Rounding doesn't flatter. | A score is 100% only if every game was won, and 0% only if every one was lost. Otherwise it's the nearest percent from 1 to 99, and a half rounds up. | The colors and the bars. |

### Where the proofs stop

- **Reading.** It's only tested that a record gets the right date, moves, players and winner, that none is dropped in silence or run into another, and that a note isn't taken for a game. It's proved that no two counted games begin on the same line, and that each report names a line that's in your text. Generated games are tested to read the same with commas or tabs, with or without a date, annotations or quoted cells, and as PGN. After a PGN game that's cut short anywhere, with a line break at the cut, each later game is tested to keep its players or be reported. Games are also broken in two, to test that the end isn't counted. They're pasted onto each other, followed by remarks, and given each kind of bad tag, to test that just that record is left out.
- **The page.** No claim covers what it draws or saves, or what it passes to the rules. The page tests read back its figures against answers that were worked out by hand, and one uses 3,000 full-length games. Drawn runs of saves, full storage, Undo and another tab's saves are tested for the question and the notice.
- **Calls that don't finish.** No claim says that a call ends or never panics. Sums and indexes that the compiler can't prove safe are checked as the page runs, and so are the ranges of the pearls' two settings.

The build refuses any Stet code that makes a request or loads from an address, by a limit in package.stet. The address keeps the moves that lead to the heart after its `#`, so the site that serves the page isn't sent them. That's only tested, and anyone that you give the link to can read them.

## What the brief left open

- A score is the share of the points, and a draw is half a point.
- "Enough" starts at 8 games for each move, and "sharply different" at 25 percentage points, before rounding. Both can be changed. A pearl is a hint, and not a test of significance. A fork has one at most.
- The page doesn't assume that turns alternate, so a pearl may compare your moves or your opponent's. Its results are yours either way.
- A shell shows six rings, or four on a phone, and leaves out a chamber that has under 1 in 400 of its games. Those games are still counted, and the lists have every next move and every pearl.
- Where two chambers are too thin for their beads to sit side by side, the black one moves outward along its own chamber, and may cover that move's name.
- Habit follows the most played move for as long as it was played more than once, and more than any other.

### Ties

- **Moves with equal scores.** If several share the highest or the lowest score at a fork, its pearl takes the one with the most games, and then the first by name.
- **Pearls with equal gaps.** The widest gap is listed first, measured to a billionth of a point. Of equal gaps, the pearl whose two moves have more games comes first. After that they go by name, move by move from the start of the game to the better move.
- **Moves with equal games.** Chambers and next moves come most played first, and then by name. When you sort the table by score, equal scores stay in that order. The order of the next moves is proved, and that the drawing and the table keep it is only tested.

Names go by their characters' codes, so `Nf3` is before `a10`, which is before `a3`.

## The code

| In site/src | What it has |
|-|-|
| rules/ | Games, joined names, copies, variants, sides, narrowing and its choices, periods, tallies, branches, pearls and chambers, with their claims. standing.stet is only for proofs |
| notation/ | Reading lines, their dates, annotations and quoted cells, where their games end, lines that join names, and PGN with its tags |
| drawing/ | The spiral's geometry, the camera that unfurls it, names, beads and colors |
| samples/ | The two made-up collections |
| views/ | The markup, each file with its styles |
| the rest | The page's state, and the page tests |

It uses Stet's look, data table, code field, uploads, dialogs, toasts, tabs and icons. Tab leaves the code field, in place of indenting. It leaves these parts:

- **zoomable**, since unfurling is this page's zoom, and a drag or a double click would compete with it.
- **tooltips**, which stand beside an element. A chamber can wrap right round the shell, so its card follows the pointer.
- **tree_view**, since the shell is the tree, and the table of next moves walks it by keyboard.
- **combobox**, since the player or the opponent that you want is nearly always near the top of a plain select, and only one is chosen.
- **The data table's filters,** since narrowing has to reach the shell too, and not just a table's rows.
- **panes** and **shortcuts**, since the layout has nothing to resize, and there are few commands.
