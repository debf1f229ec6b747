const birds = Pattern { subject: :birds, number: 1 }
const boats = Pattern { subject: :boats, number: 1 }

test "whatever stands for one pattern's lead and score, the others keep theirs" (
  lead: List<List<Int?>>,
  score: Int?,
) {
  text = json.fill(
    `{"lead": {"birds-1": [[9,9,109,9]], "fruit-1": ?, "boats-1": [[9,9,309,9]]}, "best": {"birds-1": 101, "fruit-1": ?, "boats-1": 303}}`,
    lead,
    score,
  )

  if Portfolio.read(text) is not none { return }
  Salvage { portfolio, warning } = Salvage.of(text, Portfolio())
  expect [birds, boats].map(it => portfolio.leading_for(it).millimeters()) == [100, 300]
  expect portfolio.best_for(birds) == 101 and portfolio.best_for(boats) == 303
  expect warning.contains("Fruit 1") and not warning.contains("Birds")
}
