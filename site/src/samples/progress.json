{
  "notes": {
    "ranger 4242": {
      "arrows": [null, null, 3, null, null, null, null, 9, null, null],
      "habits": ["copies", "copies", "copies", "swaps", "copies", "copies", "copies", "copies", "copies", "copies"],
      "chart": [
        ["lit", null, null, null, "dark", null, null, null],
        [null, null, null, "dark", "lit", null, null, null],
        [null, "dark", null, null, "dark", "dark", "lit", "lit"],
        ["dark", null, null, "dark", "dark", "lit", "lit", null],
        ["dark", null, null, "lit", null, null, null, null],
        [null, "dark", null, null, null, null, null, null],
        [null, null, null, null, null, null, "dark", null],
        [null, "dark", "dark", null, null, null, "dark", null],
        [null, null, null, null, "lit", null, "lit", null],
        ["dark", null, null, "lit", "dark", null, null, null]
      ]
    }
  },
  "latest": [{ "level": "scout", "number": 77 }, { "level": "ranger", "number": 4242 }]
}
