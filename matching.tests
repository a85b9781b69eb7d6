import ./tests/reports { summary }

const zeros: List<Chain> = [Chain { steps: [:lost_zeros] }]

test "each record gets an outcome, in order" {
  outcomes = match_records(["00123", "00456"], ["456", "999", "123", "456"], zeros)
  expect summary(outcomes) == ["00456", "?", "00123", "00456"]
}

test "when two originals fit, neither is chosen" {
  expect summary(match_records(["00123", "0123", "7"], ["123"], zeros)) == ["00123|0123"]
}

test "originals collide even if they fit under different chains" {
  chains = [Chain { steps: [:lost_zeros] }, Chain { steps: [:truncation(3)] }]
  expect summary(match_records(["00123", "12399"], ["123"], chains)) == ["00123|12399"]
}

test "an identifier doesn't collide with itself" {
  outcomes = match_records(["00123", "0456", "00123"], ["123"], zeros + zeros)
  expect summary(outcomes) == ["00123"]
}

test "a recovery names only the steps that touched it" {
  chains = [Chain { steps: [:lost_zeros, :truncation(4)] }]
  expect match_records(["00123"], ["123"], chains)
    == [:recovered(Candidate { original: "00123", chain: Chain { steps: [:lost_zeros] } })]
}
