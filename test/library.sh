#!/bin/sh
# Uses the library as a farm's software would: from another project, which adds it as a package.
set -eu

library=$(cd "$(dirname "$0")/../src" && pwd)
stet new app tool empty > /dev/null
cd app
stet add "$library" salmon/farms

cat > src/main.stet <<'STET'
import salmon/farms { Farm }

fn main() {
  var farm = Farm()
  Console.print("{farm.stock("north", 1000, 250).grams}")
}
STET

stet run src/main.stet > out
echo 250000 | diff - out
