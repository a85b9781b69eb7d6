// Cuts to five characters, and then writes any date as a serial number, in one of two years.
fn serials() -> Family {
  choices = [2020, 2021].map(year => {
    step = Step.date_conversion(DateConversion { order: :month_first, style: :serial, year })
    copy [step][..]
  })

  Family.new([:truncation(5)], Frozen.of([List<Step>()] + choices), [])
}

test "the chains only differ on an identifier that reaches them as a date" {
  expect serials().common_text("TP53-AS1") == "TP53-"
  expect serials().images("TP53-AS1") == [(0, "TP53-")]
  expect serials().common_text(each("SEPT2", "SEPT2-AS1", "APR31")) is none
  expect serials().images("SEPT2-AS1") == [(0, "SEPT2"), (1, "44076"), (2, "44441")]
}

test "a date with its own year is converted once for all the years" {
  expect serials().images("APR31") == [(0, "APR31"), (1, "11414")]
}

const texts: List<Text> = ["44441", "44076", "11414", "TP53", "SEPT2", "APR31", "n/a", "444"]

test "each chain is scored by the distinct texts that it makes" {
  ids: List<Text> = ["SEPT2", "SEPT2-AS1", "SEP-2", "44441", "APR31", "TP53"]
  var cache = DateCache(texts)
  expect serials().scores(ids, ["44441", "TP53"], edit cache) == [2, 2, 2]
  expect serials().scores(ids, ["44076", "11414", "n/a"], edit cache) == [0, 2, 1]
  expect serials().scores(ids, ["SEPT2", "APR31"], edit cache) == [2, 0, 0]
}

test "the cache tells apart other dates, and the same dates with another back" {
  var cache = DateCache(texts)
  cut_last = Family.new([], serials().choices, [:truncation(3)])
  expect serials().scores(["SEPT2"], texts, edit cache) == [1, 1, 1]
  expect serials().scores(["SEPT3"], texts, edit cache) == [0, 0, 0]
  expect cut_last.scores(["SEPT2"], texts, edit cache) == [0, 0, 1]
}
