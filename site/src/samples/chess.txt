# These are real openings with made-up results. Each row has the regular's seat, how often they
# won, drew and lost, and the moves.
first 7 1 1 e4 e5 Nf3 Nc6 Bc4 Bc5 c3 Nf6 d3 d6
first 3 1 0 e4 e5 Nf3 Nc6 Bc4 Bc5 c3 Nf6 d4 exd4
first 4 0 1 e4 e5 Nf3 Nc6 Bc4 Bc5 b4 Bxb4 c3 Ba5
first 7 0 1 e4 e5 Nf3 Nc6 Bc4 Nf6 Ng5 d5 exd5 Nxd5
first 1 3 4 e4 e5 Nf3 Nc6 Bc4 Nf6 d3 Be7 O-O O-O
first 2 0 0 e4 e5 Nf3 Nc6 Bc4 h6 d4 exd4
first 1 2 4 e4 e5 Nf3 Nc6 Bb5 a6 Ba4 Nf6 O-O Be7
first 1 1 1 e4 e5 Nf3 Nc6 Bb5 a6 Bxc6 dxc6 O-O f6
first 0 3 2 e4 e5 Nf3 Nc6 Bb5 Nf6 O-O Nxe4 d4 Nd6
first 2 1 1 e4 e5 Nf3 Nc6 d4 exd4 Nxd4 Bc5
first 1 1 1 e4 e5 Nf3 Nc6 d4 exd4 Nxd4 Nf6
first 4 1 1 e4 e5 Nf3 d6 d4 exd4 Nxd4 Nf6
first 2 0 0 e4 e5 Nf3 d6 Bc4 Bg4 Nc3 g6 Nxe5 Bxd1 Bxf7+ Ke7 Nd5#
first 1 4 1 e4 e5 Nf3 Nf6 Nxe5 d6 Nf3 Nxe4
first 2 0 4 e4 e5 f4 exf4 Nf3 g5 h4 g4
first 0 0 3 e4 e5 f4 d5 exd5 e4 d3 Nf6
first 1 1 7 e4 c5 Nf3 d6 d4 cxd4 Nxd4 Nf6 Nc3 a6
first 1 1 2 e4 c5 Nf3 d6 d4 cxd4 Nxd4 Nf6 Nc3 g6
first 1 1 1 e4 c5 Nf3 d6 Bb5+ Bd7 Bxd7+ Qxd7
first 1 1 4 e4 c5 Nf3 Nc6 d4 cxd4 Nxd4 Nf6
first 1 1 0 e4 c5 Nf3 Nc6 Bb5 g6 O-O Bg7
first 0 1 3 e4 c5 Nf3 e6 d4 cxd4 Nxd4 a6
first 4 1 1 e4 c5 c3 Nf6 e5 Nd5 d4 cxd4
first 3 1 1 e4 c5 c3 d5 exd5 Qxd5 d4 Nf6
first 2 1 4 e4 e6 d4 d5 e5 c5 c3 Nc6
first 2 1 1 e4 e6 d4 d5 Nc3 Bb4 e5 c5
first 1 1 1 e4 e6 d4 d5 Nc3 Nf6 Bg5 Be7
first 0 2 0 e4 e6 d4 d5 exd5 exd5
first 3 2 1 e4 c6 d4 d5 e5 Bf5 Nf3 e6
first 1 1 2 e4 c6 d4 d5 Nc3 dxe4 Nxe4 Bf5
first 4 0 1 e4 d5 exd5 Qxd5 Nc3 Qa5 d4 Nf6
first 2 0 0 e4 d5 exd5 Nf6 d4 Nxd5 c4 Nb6
first 3 2 2 d4 d5 c4 e6 Nc3 Nf6 Bg5 Be7
first 1 2 2 d4 d5 c4 c6 Nf3 Nf6 Nc3 dxc4
first 3 0 0 d4 d5 c4 dxc4 e3 Nf6 Bxc4 e6
first 3 3 1 d4 d5 Bf4 Nf6 e3 c5 c3 Nc6
first 1 1 5 d4 Nf6 c4 g6 Nc3 Bg7 e4 d6
first 1 1 3 d4 Nf6 c4 e6 Nc3 Bb4 e3 O-O
first 1 1 1 d4 Nf6 Bf4 g6 e3 Bg7 Nf3 O-O
first 2 2 1 c4 e5 Nc3 Nf6 g3 d5 cxd5 Nxd5
first 1 2 0 c4 c5 Nc3 Nc6 g3 g6 Bg2 Bg7
first 1 1 2 Nf3 d5 g3 Nf6 Bg2 e6 O-O Be7
second 6 3 1 e4 c6 d4 d5 Nc3 dxe4 Nxe4 Bf5
second 1 1 5 e4 c6 d4 d5 e5 Bf5 h4 h5
second 1 1 1 e4 c6 d4 d5 e5 c5 dxc5 e6
second 4 2 0 e4 c6 d4 d5 exd5 cxd5 Bd3 Nc6
second 3 0 1 e4 c6 Nc3 d5 Nf3 Bg4 h3 Bxf3
second 1 2 5 e4 e5 Nf3 Nc6 Bb5 a6 Ba4 Nf6
second 1 1 3 e4 e5 Nf3 Nc6 Bc4 Nf6 Ng5 d5
second 2 1 1 e4 e5 Nf3 Nc6 Bc4 Bc5 c3 Nf6
second 0 0 1 e4 e5 Bc4 Nc6 Qh5 Nf6 Qxf7#
second 5 2 1 d4 d5 c4 c6 Nf3 Nf6 Nc3 e6
second 1 3 4 d4 d5 c4 e6 Nc3 Nf6 cxd5 exd5
second 2 3 1 d4 d5 Bf4 c5 e3 Nc6 c3 Nf6
second 1 0 4 d4 f5 g3 Nf6 Bg2 e6 Nf3 Be7
second 2 1 2 c4 e5 Nc3 Nf6 Nf3 Nc6 g3 Bb4
second 1 2 1 Nf3 d5 g3 c6 Bg2 Bg4 O-O Nd7
second 1 0 0 f3 e5 g4 Qh4#
