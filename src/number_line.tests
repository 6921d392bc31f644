fn sketch(spans: [(i128, i128)]) -> List<Text> {
  pieces = cut(spans.map(((start, stop)) => Span { start, stop }))
  pieces.map(piece => "{piece.span.start}..{piece.span.stop} {piece.holders}")
}

test sketch {
  []                       => []
  [(0, 5), (5, 9)]         => ["0..5 [0]", "5..9 [1]"]
  [(7, 9), (0, 5)]         => ["0..5 [1]", "5..7 []", "7..9 [0]"]
  [(0, 9), (3, 5), (3, 5)] => ["0..3 [0]", "3..5 [0, 1, 2]", "5..9 [0]"]
}

test "an empty span cuts nothing" { expect sketch([(0, 9), (4, 4), (20, 19)]) == ["0..9 [0]"] }
