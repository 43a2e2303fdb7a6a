// Returns what's known after these tags and strengths are read in a shut crate.
fn after_reads(reads: [(Tag, u8)]) -> Heard {
  var heard = Heard.nothing
  for (tag, strength) in reads {
    heard = heard.after(TagRead { tag, strength }, true, Tuning {})
  }

  heard
}

test "two clear reads identify an animal" {
  expect after_reads([]).identity() is none
  expect after_reads([(7, 60)]).identity() is none
  expect after_reads([(7, 60), (7, 59)]).identity() is none
  expect after_reads([(7, 60), (7, 60)]).identity() == 7
}

test "a faint read of the one behind is ignored" {
  expect after_reads([(8, 39), (7, 80), (8, 39), (7, 80), (8, 39)]).identity() == 7
}

test "an untagged animal doesn't take the identity of the one behind" {
  expect after_reads([(8, 39), (8, 39), (8, 39)]) is :only_faint(_)
  expect after_reads([(8, 59), (8, 59), (8, 59)]).identity() is none
}

test "a tag that reads both as outside the shut crate and as inside identifies nobody" {
  expect after_reads([(8, 39), (9, 39), (8, 90), (8, 90), (8, 90)]).identity() is none
  expect after_reads([(8, 90), (8, 90), (8, 39), (8, 90), (8, 90)]).identity() is none
}

test "a second tag that may be in the crate is never forgotten" {
  expect after_reads([(8, 40), (7, 90), (7, 90), (7, 90)]) == :several
  expect after_reads([(7, 90), (7, 90), (8, 40), (7, 90)]) == :several
}

test "reads while the entry is closing can only cast doubt" {
  read = TagRead { tag: 8, strength: 100 }
  heard = Heard.nothing.after(read, false, Tuning {}).after(read, false, Tuning {})
  expect heard.identity() is none
  expect heard.after(TagRead { tag: 7, strength: 100 }, true, Tuning {}) == :several
}
