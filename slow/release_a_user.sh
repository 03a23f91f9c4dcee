#!/bin/sh
# Adds the package to a new project, and releases a program that makes every kind of draw. A user's
# release proves the guards of generic code again for its own types, and can fail where ours passes.
set -e

package=$(cd "$(dirname "$0")/.." && pwd)
scratch=$(mktemp -d)
trap 'rm -rf "$scratch"' EXIT
cd "$scratch"
stet new user tool empty
cd user
stet add "$package" local/tallies

cat > src/main.stet <<'END'
import random { Rng }
import local/tallies { Tally }

data Gene { name: Text }

fn draw<Category: Key + Copy + Owned>(tally: Tally<Category>, edit rng: Rng) {
  var drawn = tally.ladder([3, 1], edit rng)
  drawn.push(tally.subsample(2, edit rng))
  drawn.push(tally.thin(0.5, edit rng))
  drawn.append(tally.split([tally.total], edit rng))
  drawn.append(tally.split_evenly(3, edit rng))
  drawn.append(tally.split_by_weights([1.0, 2.0], edit rng))
  for counts in drawn.map(Tally.to_map) { Console.print("{counts.values()}") }
  Console.print("{tally.categories().filter_map(category => tally.get(category))}")
}

fn main() {
  var rng = random.new(1)
  draw(tallies.from_counts([4, 0, 9]), edit rng)
  draw(tallies.from_map(Map<Text, Int>.of_pairs([("yes", 9), ("no", 7)])), edit rng)
  draw(tallies.from_map(Map.of_pairs([(Gene { name: "TP53" }, 50)])), edit rng)
}
END

stet release
out/main
