fn words() -> Tally<Text> {
  from_map(Map<Text, Int>.of_pairs([("the", 5_000_000_000), ("zyzzyva", 0), ("cat", 70_000)]))
}

test "a table keeps its categories, their order and their counts" {
  expect words().categories() == ["the", "zyzzyva", "cat"]
  expect words().counts == [5_000_000_000, 0, 70_000] and words().total == 5_000_070_000
  expect words().get("cat") == 70_000 and words().get("zyzzyva") == 0
  expect words().get("dog") is none
}

test "a map comes back as it went in" (entries: List<(Text, u32)>) {
  counts = Map.of(entries, ((word, count)) => (word, Int(count)))
  tally = from_map(counts)
  expect tally.to_map() == counts and tally.to_map().keys() == counts.keys()
  expect counts.all((word, count) => tally.get(word) == count)
}

test "a map that goes in or comes out can be changed without changing a table" {
  var given = Map<Text, Int>.of_pairs([("yes", 9), ("no", 7)]), rng = random.new(1)
  votes = from_map(given)
  poll = votes.subsample(0, edit rng)
  var returned = poll.to_map()
  given.swap_remove("yes")
  returned["blank"] = 1
  expect given.keys() == ["no"] and returned.values() == [0, 0, 1]
  expect votes.to_map().into_list() == [("yes", 9), ("no", 7)]
  expect poll.categories() == ["yes", "no"] and poll.get("yes") == 0
}

test "tables are compared by name, and not by position" {
  tally = from_map(Map.of_pairs([(true, 1), (false, 2)]))
  expect from_map(Map.of_pairs([(false, 2), (true, 1)])).to_map() == tally.to_map()
  expect from_map(Map.of_pairs([(false, 1), (true, 2)])).to_map() != tally.to_map()
}

expect from_counts([4, 0, 9]).categories() == [0, 1, 2]
expect from_counts([]).total == 0
expect from_counts([Int.max_value() - 1, 1]).total == Int.max_value()
expect from_counts([Int.max_value(), 1]) fails :total_too_large
expect from_counts([3, -1]) fails :negative_count(1)

test "the first negative count is refused, even if the total overflows before it" {
  largest: List<(Text, Int)> = [("a", Int.max_value()), ("b", 1)]
  expect from_map(Map.of_pairs(largest + [("c", -1), ("d", -2)])) fails :negative_count(2)
  expect from_map(Map.of_pairs(largest + [("c", 0)])) fails :total_too_large
}

test "a refusal says what was wrong" {
  (refusal, message) = each(
    (Refusal.negative_count(2), "the count at position 2 is negative"),
    (Refusal.total_too_large, "the counts add up to more than 9223372036854775807"),
    (Refusal.size_out_of_range(6, 5), "can't draw 6 units from a table that holds 5"),
    (Refusal.rung_too_large(1), "the rung at position 1 is larger than the one above it"),
    (Refusal.wrong_sum_of_sizes(10), "the sizes of the parts have to add up to 10"),
    (Refusal.no_parts, "a split needs at least one part that can take units"),
    (Refusal.bad_probability, "a probability has to be a number from 0 to 1"),
    (Refusal.bad_weight(0), "the weight at position 0 is negative or isn't finite"),
    (Refusal.too_many_parts(10_000_000), "an even split can have at most 10000000 parts"),
  )

  expect "{refusal}" == message
}
