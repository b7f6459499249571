"""The widest, the tallest and the oddest clues that a setter could paste, one for each of ten sheets."""
CLUES = [
    "W" * 48,
    "É " + "W" * 16 + " j " + "W" * 16 + " gjpqy_ÅÅÅÅ",
    "É " + "W" * 15 + " j " + "W" * 15 + " gjpqy",
    "猫" * 48,
    "🦉" * 48,
    "\ufdfd\u2e3b\u01c4" * 16,
    "A" + "\u0301" * 47,
    "g" + "\u0323" * 47,
    "\u05e9\u05dc\u05d5\u05dd \u0633\u0644\u0627\u0645 " * 4,
    "<b> & </b>\x0b\uffff",
]
