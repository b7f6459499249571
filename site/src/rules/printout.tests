import ./drawing { Drawing }
import ./setup { usual }

const blank = warp.warp(Drawing {}, usual)

test "a title that spells the answer is left off, however it's written" {
  title = each("Red Fox", "the REDFOX puzzle", "r.e.d. f-o-x")
  expect Printout(blank, title, false, "red fox").title is none
}

test "any other title is printed" {
  expect Printout(blank, "Fox, red", false, each("red fox", "", "?")).title == "Fox, red"
}

test "the page's own words are left off if they hold the answer" {
  expect Printout(blank, "", true, "circle").instructions is none
  expect Printout(blank, "", true, "50").ruler_label is none
  expect Printout(blank, "", true, "owl").ruler_label == "50 mm"
}

test "accents don't disguise an answer" {
  expect Printout(blank, "Café de Paris", false, "CAFE").title is none
  expect Printout(blank, "Año nuevo", false, "A O").title is none
  expect Printout(blank, "Café de Paris", false, "CAFES").title == "Café de Paris"
}
