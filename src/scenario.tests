expect parse_votes("yes,no,yes") == [:yes, :no, :yes]
expect parse_votes("") fails :bad_vote("")
expect parse_votes("yes,maybe") fails :bad_vote("maybe")

expect parse_weights("0,1000000,2", 3) == Weights([0, 1_000_000, 2])
expect parse_weights("1,1", 3) fails :wrong_weight_count(2, 3)
expect parse_weights("1,1,1,1", 3) fails :wrong_weight_count(4, 3)
expect parse_weights("0,0", 2) fails :only_observers

test "a weight that isn't a whole number in the range is refused" {
  word = each("", "1000001", "-1", "+1", "1.5", "1e3", " 1", "a", "99999999999999999999")
  expect parse_weights("1,{word}", 2) fails :bad_weight(_)
}

expect parse_phase("1,4/2-3:5", 5) == Phase { group_of: [0, 1, 1, 0, none], max_rounds: 5 }
expect parse_phase("all", 2) == Phase { group_of: [0, 0], max_rounds: none }
expect parse_phase("none:0", 2) == Phase { group_of: [none, none], max_rounds: 0 }
expect parse_phase("1-2/2", 3) fails :repeated_site(2)
expect parse_phase("0", 3) fails :no_such_site(0, 3)
expect parse_phase("2-4000000000", 3) fails :no_such_site(4_000_000_000, 3)

test "a malformed list of sites is refused" {
  text = each("", "1,", "1//2", "3-1", "1-", "1-2-3", "+1", "a", "all/1", "99999999999999999999")
  expect parse_phase(text, 3) fails :bad_sites(_)
}

test "a malformed number of rounds is refused" {
  expect parse_phase(each("1:", "1:-1", "1:2:3", "1:99999999999999999999"), 3) fails :bad_rounds(_)
}

test "any text gives a phase for every site, or a mistake" (pieces: List<u8>) {
  words = ["1", "2", "3", "0", ",", "/", "-", ":", "é", "all"]
  text = pieces.map(piece => words[Int(piece) % words.size]).join("")
  phase = parse_phase(text, 3) catch _ { return }
  expect phase.group_of.size == 3
}
