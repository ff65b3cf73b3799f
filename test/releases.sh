#!/bin/sh
# Releases small programs that add the package, and checks what they print.
. test/support/callers.sh

new_caller hold_back <<'END'
import local/apart

fn main() {
  batch = apart.hold_back([1], [1, 2], number => number, 2)
  Console.print("{batch.order} {batch.held}")
}
END
expect_lines "[2, 1] []"

new_caller station <<END
$(sed 's|^import apart$|import local/apart|' "$package/demo/station.stet")
END
expect_lines "Waterloo, Tender, Believe" "SOS, Parklife, Strong Enough" \
  "Fernando, Whip It, Dark Lady" "1 still held"
