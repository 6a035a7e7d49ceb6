# The Shell of Openings

Paste the games that you've played, at any turn-based board game, and they grow into a nautilus. The moves that they share wind into its heart, and each ring outward is one move later. In a ring, a chamber's area is its share of the games, and its color runs from coral for losing to sea green for winning. A gold lip marks games that end. A white pearl strung to a black one marks a well-tested move that did far better than an alternative.

It's written in Stet, whose pages are experimental, and has only been tried in Chromium. Running it needs Node 22.15 or later.

    stet run --watch    # serves it at http://127.0.0.1:8080
    stet test           # runs the tests, many of them in Chromium
    stet prove          # proves the claims
    stet release        # writes the site to site/dist

## Using it

The page opens on a sample, whose results are made up. Choose **Paste your games**, or just paste onto the page. Then choose whose results to see, point at a chamber for its figures, and click it to unfurl it. The heart, the trail above the shell and the browser's Back all lead back. Beside the shell are the next moves, the pearls with their settings, and the games behind each count.

Write one game to a line, or paste PGN or a spreadsheet's rows, or add a file of any of them.

    # A line that begins like this is a note.
    Ada vs Ben: e4 e5 Nf3 1-0
    Ben vs Ada: 1. d4 d5 2. c4 Ada won
    e4 c5 1/2-1/2
    chop wood, fish, build hut, loss
    chop wood,fish,plow,win,,

- The player who's named first moved first, and `1-0` means that they won.
- With no names, `win`, `loss` and `draw` are the results of a player called You, who may have moved first or second. A game with a score and no names is under Anyone.
- Moves are compared exactly, so `bxc4` isn't `Bxc4`, but players' names are the same in any case.
- A record that's unclear, unfinished or from a set-up position is left out, and the page says which and why.
- Your games stay in this browser, which has room for about 5 MB. The page tells you if they don't fit, and you can download them.

### What divides the moves

Commas and tabs let a move have several words. The first of these that fits a line decides.

| If | Then | Example | Its moves |
|-|-|-|-|
| The result comes straight after a tab | Tabs divide the moves, and every comma is part of one. | `3,4⇥5,5⇥win` | 3,4 › 5,5 |
| The result comes straight after a comma, with no space | Every comma divides them. | `chop wood,fish,win` | chop wood › fish |
| There's a comma and a space between two moves | Those commas divide them, and one with no space after it is part of a move. | `3,4, 5,5, win` | 3,4 › 5,5 |
| There's a space between two moves | Spaces divide them, and a comma is part of a move. | `3,4 5,5 win` | 3,4 › 5,5 |
| None of those | Commas divide them. | `e4,e5 win` | e4 › e5 |

The first two are rows of cells, and ⇥ stands for a tab. Spaces around a cell don't count, and empty cells are skipped, before the result and after it. Names may come first, with their colon. Each remaining cell before the result is a move, so leave out a column of dates. Quotation marks are part of a move.

Nothing can tell `chop wood,loss` from `e4 e5,loss`. So where just one cell comes before the result, or a line's only comma is just before the result, the line is read by the last three rules, and its words are separate moves: chop › wood.

A line without names is left out if it seems to have a heading, which is when it has the word "vs", or its first colon has a space or a tab after it. A colon that ends a row's second or later cell is part of that move. If a move of yours looks like a heading, begin the line with names.

### Annotations

On a line whose moves are numbered from 1, these are skipped, as they are under PGN tags. A line with no move numbers keeps them all.

- **A comment** runs from `{` to the next `}`, whatever it holds.
- **A variation** is a round bracket that opens with a move number, such as `(1... c5)`, up to the bracket that closes it. Other round brackets are part of their move, as in `13/7(2)` and `(3.5,4.5)`.
- **A mark** is a `$` and a number, such as `$2`, or any `!` or `?` at the end of a move.

A line with a comment or a variation that isn't closed is left out, and the next is read as usual. Annotations may also stand among the names or after the result. They're skipped before the line is divided, so one in a cell of its own leaves that cell empty. In `a,{note} b`, the comma counts as having a space after it, unless another comma on the line has none.

## The rules that it keeps

The claims are in site/src/rules. They hold for any games, once those have been read.

| Rule | Proved | Only tested |
|-|-|-|
| Each chamber counts exactly the games that begin with its sequence, including those that end there. | Every chamber's wins, draws, losses and number of ended games are those of the chosen side's games that begin that way. Where the moves divide, the next moves and the games that end add up to the whole. | That each sequence has one chamber, that chambers don't overlap, and their areas. |
| Results are shown from the selected player's side. | A game is counted for a player just if they played in it, from the chosen seat if there is one. It's a win just if they won, and a draw just if nobody did. This takes a game's two players to have different names. | That a game with one name on both sides is refused, and which side is chosen at first. |
| A pearl appears only where both compared moves have enough recorded games. | Its two moves follow the same beginning, each has at least the number of games that you asked for, and their results are exact. The move that's called better scored more. | That the gap is as wide as you asked, that the pair is the widest at its fork, and that no pearl is missed. |
| Rounding doesn't flatter. | A score is 100% only if every game was won, and 0% only if every one was lost. | The other percentages. |

Reading the pasted text, saving it, the line of habit, and all that the page draws are tested, and not proved. The page tests read back its figures against answers that were worked out by hand, and one uses 3,000 full-length games. Generated games are tested to read the same with commas or tabs, and with or without annotations.

## What the brief left open

- A score is the share of the points, and a draw is half a point.
- "Enough" starts at 8 games for each move, and "sharply different" at 25 percentage points, before rounding. Both can be changed. A pearl is a hint, and not a test of significance. A fork has one at most.
- The page doesn't assume that turns alternate, so a pearl may compare your moves or your opponent's. Its results are yours either way.
- A shell shows six rings, or four on a phone, and leaves out a chamber that has under 1 in 400 of its games. Those games are still counted, and the lists have every next move and every pearl.
- Habit follows the most played move for as long as it was played more than once, and more than any other.

## The code

| In site/src | What it has |
|-|-|
| rules/ | Games, sides, tallies, branches, pearls and chambers, with their claims |
| notation/ | Reading lines, their annotations, and PGN |
| drawing/ | The spiral's geometry, the camera that unfurls it, names and colors |
| samples/ | The two made-up collections |
| views/ | The markup, each file with its styles |
| the rest | The page's state, and the page tests |

It uses Stet's look, data table, code field, uploads, dialogs, toasts, tabs and icons. It leaves these:

- **zoomable**, since unfurling is this page's zoom, and a drag or a double click would compete with it.
- **tooltips**, which stand beside an element. A chamber can wrap right round the shell, so its card follows the pointer.
- **tree_view**, since the shell is the tree, and the table of next moves walks it by keyboard.
- **combobox**, since the player you want is nearly always at the top of a plain select.
- **panes** and **shortcuts**, since the layout has nothing to resize, and there are few commands.
