#!/bin/sh
# Checks what the built program, PROGRAM, says about its command line, with no terminal.

fail() {
  echo "$1, but it wrote:"
  tail stdout stderr
  exit 1
}

for option in --bogus --album; do
  "$PROGRAM" "$option" </dev/null >stdout 2>stderr
  [ $? -eq 2 ] && grep -qF -e "$option" stderr && [ ! -s stdout ] ||
    fail "$option should be named on standard error alone, with exit code 2"
done

"$PROGRAM" --help </dev/null >stdout 2>stderr && grep -qF -e "--album FILE" stdout ||
  fail "--help should print the usage, with exit code 0"
