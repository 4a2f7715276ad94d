fn word(spelling: Str) -> Word { Word(spelling, "뜻") }

// Each pair is a row's word and its target. The first is on line 2, below the headings.
fn joins_of(pairs: [(Str, Str)]) -> Joins {
  var rows = List<Join>()
  for at, (spelling, target_spelling) in pairs {
    rows.push(Join {
      line: at + 2,
      word: word(spelling),
      spelling,
      target: word(target_spelling),
      target_spelling,
    })
  }

  Joins(rows)
}

test "joins are followed to the end, whatever their order" {
  joins = joins_of(each([("a", "b"), ("b", "c")], [("b", "c"), ("a", "b")]))
  expect joins.end_of(word(each("a", "b", "c"))) == word("c")
  expect joins.end_of(word("d")) == word("d")
}

test "a repeated join is harmless, and a row whose target is its own word does nothing" {
  joins = joins_of([("a", "A"), ("B", "B"), ("a", "b"), ("A", "B"), ("c", "c")])
  expect joins.ends == Map.of_pairs([(word("a"), word("b"))])
  expect joins.spelling_of(word("b")) == "b"
  expect joins.spelling_of(word("c")) is none
}

test "a target is spelled by the first row that sends a word straight to it" {
  joins = joins_of([("Bb", "CC"), ("AA", "bB"), ("aa", "bb"), ("d", "cc")])
  expect ["aa", "bb", "cc"].filter_map(key => joins.spelling_of(word(key))) == ["AA", "bB", "CC"]
}

test "two targets for one word are refused, even if they end in the same word" {
  expect joins_of([("a", "b"), ("b", "c"), ("a", "c")]) fails Mistake.two_targets(4, 2)
}

test "a loop is refused with one of its own lines, and not one that leads into it" {
  expect joins_of([("a", "b"), ("b", "c"), ("c", "d"), ("d", "b")]) fails Mistake.in_loop(3)
}

type Letter = a | b | c | d | e | f

// A walk with as many steps as there are letters has either stopped, or is going around a loop.
fn walk(sent: [(Letter, Letter)], start: Letter) -> Letter {
  var at = start
  for _ in Letter.all { at = sent.first_where(pair => pair.0 == at)?.1 else at }
  at
}

test "any joins are followed to the end, or refused for a mistake that's really there" (
  drawn: List<(Letter, Letter)>,
  has_one_row_each: Bool,
) {
  pairs = if has_one_row_each { Map.of_pairs(drawn).map((from, to) => (from, to)) } else { drawn }
  sent = pairs.filter(pair => pair.0 != pair.1)
  has_clash = sent.any(one => sent.any(other => one.0 == other.0 and one.1 != other.1))
  in_loops = Letter.all.map(start => walk(sent, start)).filter(at => sent.any(pair => pair.0 == at))

  joins = joins_of(pairs.map(pair => (pair.0.name, pair.1.name))) catch mistake {
    match mistake {
      :two_targets(line, earlier_line) => {
        (one, other) = (pairs[line - 2], pairs[earlier_line - 2])
        expect sent.has(one) and sent.has(other) and one.0 == other.0 and one.1 != other.1
      }
      :in_loop(line) => expect sent.has(pairs[line - 2]) and in_loops.has(pairs[line - 2].0)
    }

    return
  }

  expect not has_clash and in_loops.is_empty()
  for start in Letter.all {
    expect joins.end_of(word(start.name)) == word(walk(sent, start).name)
  }
}
