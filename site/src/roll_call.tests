fn words(whole: Int, cut: Int) -> (Text, Text) {
  (caption_of(Tally { whole, cut }), complaint_about(:dog, Tally { whole, cut }) else "")
}

expect words(1, 0) == ("Once", "")
expect words(0, 0) == ("Missing", "Biscuit isn't in the picture.")
expect words(0, 2) == ("Cut", "A seam goes through Biscuit.")
expect words(1, 1) == ("Once and a bit", "There's a spare piece of Biscuit.")
expect words(2, 0) == ("Twice", "There are 2 of Biscuit.")
expect words(3, 1) == ("3 times and a bit", "There are 3 of Biscuit.")
