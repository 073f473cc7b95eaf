#!/bin/sh
# Adds the library to a new project, as its users would, and calls it from there.
set -e
project=$(cd "$(dirname "$0")/.." && pwd)

stet new caller tool empty
cd caller
stet add "$project" coop/redrawn
cp "$project/examples/ward.json" src/

cat > src/main.stet <<'END'
import json
import time
import coop/redrawn { Book, settle }

const ward: Str = embed "ward.json"

fn main() {
  day = time.Date.parse("2026-04-30") else panic("that isn't a date")
  for transfer in settle(json.decode_strict<Book>(ward), day).transfers {
    Console.print("{transfer.from} pays {transfer.to} {transfer.rupees}")
  }
}
END

stet run > out
printf 'Asha pays Bina 58\nAsha pays Devi 36\n' | diff - out
