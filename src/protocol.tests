fn read(line: Str) -> Command { parse(line, Coast { points: ["A", "B", "C", "D"] }, 24) }

fn selecting(first: Size, end: Size, from: Hour, until: Hour) -> Command {
  :select(Selection { stretches: Stretches { first, end }, span: Span { from, until } })
}

expect read("SELECT all now +6") == selecting(0, 3, 24, 30)
expect read("  select 2  +1 1970-01-02T05") == selecting(1, 2, 25, 29)
expect read("Select 2-3 NOW +1") == selecting(1, 3, 24, 25)

expect read("SET vis 800 wind 360 12 waves 2.5")
  == :set(Entry { wind: Wind { direction: 0, speed: 12 }, waves: 2.5, visibility: 800 })

expect read("SET wind SW 12") == :set(Entry { wind: Wind { direction: 225, speed: 12 } })
expect read(each("SET wind calm", "SET wind 90 0")) == :set(Entry { wind: weather.calm })

test "a value out of its range is refused" {
  line = each(
    "SELECT 0 now +1",
    "SELECT 4 now +1",
    "SELECT 3-2 now +1",
    "SELECT 1- now +1",
    "SELECT 1 +1 +1",
    "SELECT 1 soon +1",
    "SET wind 361 5",
    "SET wind 90 100",
    "SET wind 90 -1",
    "SET waves 40.1",
    "SET waves -0.1",
    "SET waves 1.25",
    "SET vis 100001",
    "SET vis 1.5",
  )
  expect read(line) fails Refusal.value(_)
}

// What's on either side of the point, without the zeros that only pad it.
fn figures(number: Str) -> Text {
  (whole, fraction) = number.cut('.')
  "{whole}.{fraction else ""}".trim_chars("0")
}

test "a number that SET accepts is stored with the very figures that were typed" {
  keys = ["", "0", "1", ".", ",", "e", "x", "_", "+", "-"]
  word = "{each(keys)}{each(keys)}{each(keys)}"
  for element in ["wind n", "waves", "vis"] {
    command = read("SET {element} {word}") catch _ { continue }
    stored = match command {
      :set(Entry { wind: some(wind), .. }) => "{wind.speed}"
      :set(Entry { waves: some(height), .. }) => "{height}"
      :set(Entry { visibility: some(metres), .. }) => "{metres}"
      else => panic("it sets an element")
    }

    expect figures(stored) == figures(word)
  }
}

test "missing, extra or repeated words are refused" {
  line = each("SELECT all now", "SET", "SET wind 90", "SET waves 1 2", "SET waves 1 waves 2")
  expect read(line) fails Refusal.usage(_)
}

test "no line makes the parser panic" (verb: Verb, words: List<Text>) {
  _ = read("{verb.name} {words.join(" ")}") catch _ { return }
}
