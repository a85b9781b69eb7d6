fn chains_of(family: Family) -> List<Chain> {
  List.filled_by(family.choices.value.size, member => family.chain(member))
}

test "each distinct text lists the identifiers that could be behind it" {
  findings = search(["00123", "12399", "123", "777"], ["123", "8"], [:lost_zeros, :truncation])
  expect findings.traces.clues.map(clue => clue.text) == ["123", "8"]
  expect findings.traces.clues.map(clue => clue.suspects.sorted()) == [[0, 1, 2], []]
}

test "only the kinds that were asked for are tried" {
  expect search(["00123", "12399"], ["123"], [:truncation]).traces.clues[0].suspects == [1]
  expect search(["00123", "12399"], ["123"], [:lost_zeros]).traces.clues[0].suspects == [0]
  expect search(["00123", "12399"], ["123"], []).families.map(family => chains_of(family))
    == [[Chain {}]]
}

test "chains are made of the steps that led to a record" {
  families = search(["0012345"], ["12"], [:lost_zeros, :truncation]).families

  // A cut to 4 characters can't be the way to "12" unless a step comes after it.
  expect Set.of(families.flat_map(family => chains_of(family).map(chain => "{chain}"))) == Set.of([
    "undamaged",
    "zeros lost",
    "cut to 2 characters",
    "cut to 4 characters",
    "zeros lost, then cut to 2 characters",
    "cut to 2 characters, then zeros lost",
    "cut to 4 characters, then zeros lost",
  ])
}

test "an identifier can be cut into a date" {
  findings = search(["SEPT2-AS1"], ["2-Sep"], Kind.all)
  expect findings.traces.clues[0].suspects == [0]
}

test "a year is only kept if it's filled in on the way to a record" {
  families = search(["1987-03-21", "SEPT2"], ["3/21/1987", "9/2/2021"], [:date_conversion]).families
  expect chains_of(families[0])
      .filter(chain => chain.steps.any(step => step.has_year()))
      .map(chain => "{chain}")
    == ["read as a date (month first, short, in 2021)"]
}

test "a narrower search only keeps the suspects that the families' cuts could lead from" {
  known: List<Text> = ["00123", "12399", "123", "0012345"]
  findings = search(known, ["123"], [:lost_zeros, :truncation])
  expect findings.traces.clues[0].suspects.sorted() == [0, 1, 2, 3]

  cut_first = Family.new([:truncation(5), :lost_zeros], Frozen.of([[]]), [])
  expect findings.search_narrowed_to([cut_first], known)[0].suspects.sorted() == [0, 2, 3]
}
