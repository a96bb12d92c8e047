#!/bin/sh
# Adds the library to a new project, as an estimating tool would, and runs README.md's example there.
set -eu

project=$(cd "$(dirname "$0")/.." && pwd)
stet new estimator tool empty
cd estimator
stet add "$project" acme/takeoff

cat > src/main.stet <<'END'
import acme/takeoff { Graph }

fn main() {
  var graph = Graph()
  _ = graph.apply("set run m = 2[m] / 3; order trim m = waste(run, 10)")
  Console.print("{graph.get("trim", "cm").value}")
  _ = graph.apply("del run") catch refusal { Console.print(refusal.text()) }
}
END

stet run src/main.stet > out
printf '220/3\nin-use run\n' | diff - out
