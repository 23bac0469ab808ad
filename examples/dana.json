{
  "name": "Дана",
  "command": ["python3", "-B", "-X", "utf8", "dana.py"],
  "as_white": { "arguments": ["1"] },
  "as_black": { "arguments": ["2"] },
  "board": [
    "Қостаушы {b9} {b8} {b7} {b6} {b5} {b4} {b3} {b2} {b1} | қазан: {bs}",
    "Бастаушы {w1} {w2} {w3} {w4} {w5} {w6} {w7} {w8} {w9} | қазан: {ws}"
  ],
  "tuzdyk": ["Т"],
  "pits": {
    "white": ["1", "2", "3", "4", "5", "6", "7", "8", "9"],
    "black": ["10", "11", "12", "13", "14", "15", "16", "17", "18"]
  },
  "prompt": ["Сіздің жүрісіңіз:"],
  "plays": ["Менің жүрісім: {pit}"],
  "refuses": ["Қате жүріс"],
  "endings": { "white": ["Бастаушы жеңді"], "black": ["Қостаушы жеңді"], "draw": ["Тең ойын"] },
  "openings": { "arguments": ["0"], "play": "ойна\r", "wait": "күт\r" }
}
