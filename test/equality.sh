#!/bin/sh
# Compares answers from a separate program that adds the package. A test can't, since code inside
# the package may compare private fields that a caller may not.
set -eu

package=$PWD
caller=$(mktemp -d)
trap 'rm -rf "$caller"' EXIT
cd "$caller"
stet new . tool empty
stet add "$package" models/settle

cat > src/main.stet <<'END'
import models/settle { Forecast, Goal, Network, Node, Options, Ranking, Start }

const options = Options { update: :one_at_a_time }
const a_on = Start { on: ["a"], rest: :unknown }
const unknown = Start { rest: :unknown }

fn toggle() -> Network {
  Network.new([Node.threshold("a", [("b", -1)], 0), Node.threshold("b", [("a", -1)], 0)])
}

fn forecast(start: Start) -> Forecast { settle.forecast(toggle(), options, start) }

fn ranking(start: Start) -> Ranking {
  settle.rank_every_hold(toggle(), options, start, Goal { on: ["a"] })
}

expect forecast(a_on) == forecast(a_on)
expect forecast(a_on) != forecast(unknown)
expect forecast(a_on).patterns[0].chance == forecast(a_on).patterns[0].chance
expect forecast(a_on).patterns[0].chance != forecast(unknown).patterns[0].chance
expect ranking(a_on) == ranking(a_on)
expect ranking(a_on) != ranking(unknown)
expect ranking(a_on).with_margin(5) == ranking(a_on).with_margin(5)
expect ranking(a_on).with_margin(5) != ranking(a_on).with_margin(6)

fn main() {}
END

# Every type that the package offers has to be comparable, including any that's added later. Node
# and Network are left out, since they're not answers, and their insides are private.
types=$(sed -n 's/^pub type \([A-Za-z0-9]*\).*/\1/p' "$package/settle.stet" | grep -vx -e Node -e Network)
for type in $types; do
  echo "test \"a caller can compare a $type\" { expect List<settle.$type>().all(one => one == one) }"
done >> src/main.stet

stet test src/main.stet
