#!/bin/sh
# Checks that the built relay refuses to start on a bad list of sites, and says why.
set -e
export TOKENS=a:aaaaaaaaaaaaaaaaaaaa,b:bbbbbbbbbbbbbbbbbbbb

site() { printf '{"name":"%s","capacity":%s,"max_priority":%s}' "$1" "${2:-64}" "${3:-5}"; }

# Starts the relay on the sites $1, and expects exit code 2 with a message that contains $2.
expect_refusal() {
  echo "[$1]" > sites.json
  code=0
  timeout 20 "$PROGRAM" --listen "127.0.0.1:$PORT" --sites sites.json 2> log || code=$?
  [ "$code" = 2 ] && grep -q "$2" log || { echo "$1 gave $code: $(cat log)"; exit 1; }
}

expect_refusal "$(site a),$(site b),$(site a)" 'listed twice'
expect_refusal "$(site a),$(site b),$(site c)" 'has no token'
expect_refusal "$(site a)" "isn't a site"
expect_refusal "$(site a),$(site 'b b')" 'a-z'
expect_refusal "$(site a),$(site b -1)" capacity
expect_refusal "$(site a),$(site b 64 6)" max_priority
