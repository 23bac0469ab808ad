{
  "name": "Aru",
  "command": ["python3", "-B", "aru.py"],
  "as_white": { "answers": [{ "question": "Do you want to go first (y/n)?", "keys": "n\r" }] },
  "answers": [{ "question": "Do you want to go first (y/n)?", "keys": "y\r" }],
  "board": [
    "Me  [{c9}] [{c8}] [{c7}] [{c6}] [{c5}] [{c4}] [{c3}] [{c2}] [{c1}] kazan {cs}",
    "You [{h1}] [{h2}] [{h3}] [{h4}] [{h5}] [{h6}] [{h7}] [{h8}] [{h9}] kazan {hs}"
  ],
  "tuzdyk": ["X"],
  "empty": ["."],
  "pits": {
    "computer": ["9", "8", "7", "6", "5", "4", "3", "2", "1"],
    "human": ["1", "2", "3", "4", "5", "6", "7", "8", "9"]
  },
  "prompt": ["Your move?"],
  "plays": ["I play pit {pit}."],
  "refuses": ["You can't play that."],
  "endings": { "computer": ["I win!"], "human": ["You win!"], "draw": ["A draw."] },
  "openings": { "begin": "both\r", "play": "go\r", "wait": "wait\r" }
}
