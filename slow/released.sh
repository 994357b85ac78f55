#!/bin/sh
# Releases games that add the package as README.md says, and runs them. A game's release proves the
# package's claims again, without proofs/found/, so it can fail where `stet prove` passes here.
# Run it from the package's folder. Each game takes a few minutes.
set -e

package=$PWD
work=$(mktemp -d)
trap 'rm -rf "$work"' EXIT

for call in $(sed -nE 's/^pub (inline |simd )?fn (World|Forecast)\.([a-z_]+).*/\3/p' ./*.stet); do
  if [ "$call" != new ] && ! grep -q "\.$call(" slow/every_call.stet; then
    echo "slow/every_call.stet has to call $call" >&2
    exit 1
  fi
done

# Prints the nth example of README.md.
example() {
  awk -v wanted="$1" '/^```/ { inside = /stet/ && ++count == wanted; next } inside' README.md
}

# Releases the game that's on standard input, with an empty cache, as on a new machine. What the
# game then prints goes in $work/printed.
release() (
  cd "$work"
  export STET_CACHE="$work/$1.cache"
  stet new "$1" tool empty < /dev/null > /dev/null
  cd "$1"
  stet add "$package" games/wildfire < /dev/null > /dev/null
  cat > src/main.stet
  if [ "$1" = autosave ]; then sed -i 's/^limits .*/&\n  may edit autosave/' package.stet; fi
  stet release
  out/main > "$work/printed"
)

example 1 | release first
diff - "$work/printed" <<END
1336 cells are burning, after 214445 were redrawn
The town loses 9940.875 cells without it, and 0 with it
END

example 2 | release autosave
grep -x '15026 cells are burning at tick 1000' "$work/printed"

release tiny <<END
import games/wildfire { Ground, World }

fn main() {
  var world = World(1, 1, 7, _ => Ground { fuel: 6 })
  world.step()
  Console.print("{world.ticks}")
}
END
grep -x 1 "$work/printed"

sed 's|^import wildfire|import games/wildfire|' slow/every_call.stet | release every_call
test "$(grep -cx 'Both saves load the world: true' "$work/printed")" = 4
