# What the scripts share.
examples=$(dirname "$0")/../examples

# Runs a command, saves what it prints in the files out and err, and checks its exit code.
expect_exit() {
  expected_code=$1
  shift
  code=0
  "$@" > out 2> err || code=$?
  if [ "$code" != "$expected_code" ]; then
    echo "$*: expected exit code $expected_code, but got $code: $(cat err)"
    exit 1
  fi
}

expect_text() {
  grep -qF -- "$2" "$1" || { echo "expected '$2' in $1, but got: $(cat "$1")"; exit 1; }
}

# Prints a profile with this name, this command in JSON, and any more fields, each with its comma.
# The program draws its board as one row of numbers, and is told its side by one more argument.
profile() {
  cat <<END
{
  "name": "$1",
  "command": $2,
  ${3:-}
  "as_white": { "arguments": ["white"] },
  "as_black": { "arguments": ["black"] },
  "board": ["{w1} {w2} {w3} {w4} {w5} {w6} {w7} {w8} {w9} {ws} {b1} {b2} {b3} {b4} {b5} {b6} {b7} {b8} {b9} {bs}"],
  "prompt": ["Move?"],
  "plays": ["I play {pit}"],
  "resigns": ["I resign"],
  "endings": {}
}
END
}

# Waits up to ten seconds for a command to succeed.
await() {
  for _ in $(seq 100); do
    if "$@"; then return; fi
    sleep 0.1
  done
  echo "gave up waiting for: $*"
  exit 1
}
