import ../designs/catalog { first_pattern }
import ../testing/samples { leaded }

test "a window opens with the lead that it was saved with, even if some lies beside the rest" {
  doubled = leaded([[(300, 457), (0, 455), (480, 455)]])
  var portfolio = Portfolio()
  portfolio.keep(first_pattern, doubled)
  opened = portfolio.leading_for(first_pattern)
  expect opened.is_same_as(doubled) and opened.millimeters() == 780
}
