// Gluing and peeling a loose joint.
import ./window { screen_after, unwrapped, words_after }

test "Space peels and glues, and the glue is counted" {
  expect screen_after(5, "ddww dd").contains(each("Glue ○○", "Space: peel the flap apart"))
  expect screen_after(5, "ddww dd ").contains(each("Glue ●○", "Space: glue the flap"))
  expect screen_after(5, "ddww dd dssd ").contains("blue and yellow strips now move in opposite")
  expect screen_after(5, "ddww dd assd ").contains("Glue ●●")
}

test "peeling says which strips come apart" {
  expect words_after(5, "wwdd dd ")
    == "You peel off the glue, and keep it. The red and blue strips come apart here."
}

test "gluing a loop that fights itself says so, and uses the dab" {
  screen = unwrapped(screen_after(5, each("wwdd dd  ", "wwdd ssdd  ")))
  expect screen.contains(
    "Glued, but the red and blue strips can't move now. "
      + "The joints make a loop that fights itself."
  )
  expect screen.contains("Glue ○○")
}

test "a loop that's been glued does jam, and can be peeled or undone" {
  expect unwrapped(screen_after(5, "wwdd dd  aa sdW")).contains(
    "Nothing moves: the blue tower is pulled both ways at once. "
      + "Its joints make a loop that fights itself."
  )
  expect screen_after(5, "wwdd ssdd  {each(" ", "u")}").contains("Glue ●○")
}

test "any other gluing says how the strips now move" {
  (keys, words) = each(
    ("wwdd ssdd awwd  ", "Glued. The red and blue strips now move together."),
    ("wwdd dd dssd ", "Glued. The blue and yellow strips now move in opposite directions."),
  )

  expect screen_after(5, keys).contains(words)
}
