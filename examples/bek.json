{
  "name": "Bek",
  "command": ["python3", "-B", "bek.py"],
  "as_white": { "arguments": ["white"] },
  "as_black": { "arguments": ["black"] },
  "board": [
    "│ White {w1} {w2} {w3} {w4} {w5} {w6} {w7} {w8} {w9} store {ws} tuzdyk {wt} │",
    "│ Black {b1} {b2} {b3} {b4} {b5} {b6} {b7} {b8} {b9} store {bs} tuzdyk {bt} │"
  ],
  "no_tuzdyk": ["none"],
  "pits": {
    "white": ["a", "b", "c", "d", "e", "f", "g", "h", "i"],
    "black": ["a", "b", "c", "d", "e", "f", "g", "h", "i"]
  },
  "drawn": ["│ Thinking... {*}"],
  "prompt": ["│ Press a letter:"],
  "type_move": "{pit}",
  "plays": ["│ My last move: {pit} │"],
  "endings": {
    "white": ["│ White wins {*}"],
    "black": ["│ Black wins {*}"],
    "draw": ["│ Drawn {*}"]
  },
  "openings": { "arguments": ["neither"], "play": "P", "wait": "W" }
}
