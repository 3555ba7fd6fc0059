#!/bin/sh
# The compiler has to refuse a program that could use a node after its `read`, or share a seat.
set -eu
mkdir -p tmp/misuse
trap 'rm -rf tmp/misuse' EXIT

# Checks a program that runs these lines as a member, and leaves what was printed in $report.
check() {
  cat > tmp/misuse/main.stet <<END
import ../../memory { Ram }
import ../../reclaim

fn main() {
  with Ram = memory.new_ram() {
    pool = reclaim.Pool.new(memory.new_words, capacity: 1, fields: 1, threads: 1)
    pool.join((edit member) => {
      handle = member.allocate([7])
$(printf '      %s\n' "$@")
    })
  }
}
END
  report=$(stet check tmp/misuse/main.stet 2>&1)
}

accepted() {
  check "$@" || { printf '%s\n' "This should compile:" "$@" "$report"; exit 1; }
}

# The first argument is the error's code, so that a typing mistake can't pass for a refusal.
refused() {
  code=$1
  shift
  if check "$@" || ! echo "$report" | grep -q "error: $code:"; then
    printf '%s\n' "This should be refused with $code:" "$@" "$report"
    exit 1
  fi
}

# A field's value may leave the read, as its result or in a variable.
accepted '_ = member.read((reader, _) => reader.protect(handle)?.get(0))'
accepted 'var kept: u64? = none' \
  'member.read((reader, _) => { kept = reader.protect(handle)?.get(0) })' \
  '_ = kept'

# The node may not.
refused unmet-trait '_ = member.read((reader, _) => reader.protect(handle))?.get(0)'
refused borrow-escapes 'var kept: reclaim.Node? = none' \
  'member.read((reader, _) => { kept = reader.protect(handle) })' \
  '_ = kept?.get(0)'
refused borrow-escapes 'var kept = List<reclaim.Node?>()' \
  'member.read((reader, _) => kept.push(reader.protect(handle)))' \
  '_ = kept[0]?.get(0)'

# Nor may the reader, which would go on protecting nodes with no span.
refused move-borrowed 'var kept: reclaim.Reader? = none' \
  'member.read((reader, _) => { kept = reader })' \
  '_ = kept?.protect(handle)'

# A copy of a member would share its seat and its span.
refused unmet-trait 'member.retire(handle)' 'var twin = copy member' 'twin.sweep()'
