#!/bin/sh
# A user's release searches again for the proofs that it needs, and a search can go differently
# in each program. So this releases each call alone, all of them together, and the demo's programs.
# Run it from the project's top, after any change to a proof.
set -e
mkdir -p tmp
cat > tmp/calls.txt <<'END'
history = History.new([writehistory.Segment { address: 8, bytes: [1] }], fill: 2)
history.set_initial(8, [1])
history.record(1, 2, 8, [3])
history.record_word(1, 2, 8, 1, 3)
Console.print("{history.read(8, 1, :end).size}")
Console.print("{history.read_word(8, 1, :end)}")
Console.print("{history.origins(8, 1, :end)}")
Console.print("{history.previous_write(8, 1, :end) is none}")
Console.print("{history.next_write(8, 1, :start) is none}")
Console.print("{history.writes(8, 1)}")
Console.print("{history.periods_holding(8, [3]).size}")
Console.print("{history.periods_holding_word(8, 1, 3).size}")
Console.print("{history.save().size}")
Console.print("{history.take_part().size}")
history = History.load(io.read("run.history"))
history = History.recover(io.read("run.history")).0
END

for name in $(sed -n 's/^pub fn History\(\.[a-z_]*(\).*/\1/p' writehistory.stet); do
  grep -qF "$name" tmp/calls.txt || { echo "Nothing calls History$name)."; exit 1; }
done

release() {
  test/release.sh "$1" > tmp/release.txt 2>&1 || { cat "$1" tmp/release.txt; exit 1; }
}

release_calls() {
  {
    case "$1" in *io.read*) echo 'import io' ;; esac
    echo 'import writehistory { History }'
    echo 'fn main() {'
    echo '  var history = History.new()'
    echo "$1" | sed 's/^/  /'
    echo '  Console.print("{history.store_count}")'
    echo '}'
  } > tmp/calls.stet
  release tmp/calls.stet
}

while read -r call; do release_calls "$call" < /dev/null; done < tmp/calls.txt
release_calls "$(cat tmp/calls.txt)"
for program in demo/main.stet demo/*/main.stet; do release "$program"; done

# A program whose own claims rely on the package's has to prove all of those too.
cat > tmp/calls.stet <<'END'
import writehistory { History, Origin, Period, Write, origin_of }

fn contents(history: History) -> (List<u8>, u64, List<Origin>) {
  claim if succeeds { result.0[0] == history.byte_held(8, :end) }
  claim if succeeds { byte_of(result.1, 0) == history.byte_held(8, :end) }
  claim if succeeds { result.2[0] == origin_of(history.last_store(8, 1, :end)) }

  (history.read(8, 1, :end), history.read_word(8, 1, :end), history.origins(8, 1, :end))
}

fn writers(history: History) -> (Write?, Write?, List<Write>) {
  claim if succeeds { result.0 == history.last_store(8, 1, :end)?.write }
  claim if succeeds { result.1 == result.2.first() }

  (history.previous_write(8, 1, :end), history.next_write(8, 1, :start), history.writes(8, 1))
}

fn periods(history: History, value: [u8]) -> List<Period> {
  claim if succeeds { history.are_periods_of(result, 8, value, :start, :end) }

  history.periods_holding(8, value)
}

fn main() {
  history = History.load(History.new().save())
  Console.print("{contents(history).1} {writers(history).2.size} {periods(history, [0]).size}")
}
END
release tmp/calls.stet
