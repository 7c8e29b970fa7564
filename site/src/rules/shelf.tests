import ./inherited
import ./samples { Edit }

fn shelf_of(names: [Str]) -> Shelf {
  var shelf = Shelf {}
  for k, name in names { shelf.keep(name, samples.corridor(k + 1, 2)) }
  shelf
}

fn names_on(shelf: Shelf) -> List<Text> { shelf.plans.map(kept => kept.name) }

test "a name is trimmed, and has 1 to 24 characters" {
  family = "👨‍👩‍👧".repeat(24)
  expect names_on(shelf_of([" Mine ", "\u{a0}x\u{3000}", " {"é".repeat(24)} ", family]))
    == ["Mine", "x", "é".repeat(24), family]
  expect shelf_of([""]) fails Refusal.no_name
  expect shelf_of([" \u{a0}\t"]) fails Refusal.no_name
  expect shelf_of(["x".repeat(25)]) fails Refusal.name_too_long
}

test "a name can't be used twice" {
  for again in ["Mine", "Mine  ", "MINE"] {
    expect shelf_of([" Mine ", again]) fails Refusal.name_used
  }

  expect shelf_of(["a b", "a{" ".repeat(30)}b"]) fails Refusal.name_used
}

// Each word is a letter or two, and each gap is one to three spaces of some kind.
fn spelled(words: [(Bool, u8)]) -> Text {
  words
    .map(((is_long, gap)) => {
      word = if is_long { "ab" } else { "a" }
      word + [" ", "\u{a0}", "\t"][Int(gap) / 3 % 3].repeat(Int(gap) % 3 + 1)
    })
    .join("")
}

test "a name is refused just when it has a kept one's words, however they're spaced" (
  first: [(Bool, u8); 3],
  second: [(Bool, u8); 3],
) {
  names = [spelled(first), spelled(second).upper_ascii()]
  if first.map(it => it.0) == second.map(it => it.0) {
    expect shelf_of([names[0], names[1]]) fails Refusal.name_used
  } else {
    expect shelf_of([names[0], names[1]]).plans.size == 2
  }
}

test "a seventh plan is refused until one is deleted" {
  var shelf = shelf_of(["a", "b", "c", "d", "e", "f"])
  expect shelf.keep("g", inherited.plan()) fails Refusal.full

  // This is another plan that once had the name.
  shelf.delete(Kept { name: "a", plan: inherited.plan() })
  shelf.delete(copy shelf.plans[1])
  shelf.keep("b", inherited.plan())
  expect names_on(shelf) == ["a", "c", "d", "e", "f", "b"]
}

test "any plans read back as they were kept" (plans: List<(Text, List<Edit>)>) {
  var shelf = shelf_of(["two\nlines"])
  for (name, changes) in plans {
    shelf.keep(name, samples.edited(changes)) catch _ { continue }
  }

  expect from_text(to_text(shelf.plans)) == shelf.plans
}

test "a damaged plan is left out, and the others stay" {
  shelf = shelf_of(["a", "b", "c"])
  lines = to_text(shelf.plans).lines()
  good = lines[1]
  broken = List.filled_by(good.size, size => Text(good[..size])) + [
    good.replace(`"buses":56`, `"buses":57`),
    good.replace(`"pier"`, `"dunes"`),
    good.replace(`"pier"`, `"atlantis"`),
    good.replace(`"name":"b"`, `"name":" "`),
    good.replace(`"name":"b"`, `"name":"a"`),
  ]
  for line in broken {
    expect from_text("{lines[0]}\n{line}\n{lines[2]}") == [shelf.plans[0], shelf.plans[2]].list()
  }
}
