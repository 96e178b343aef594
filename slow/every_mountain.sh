#!/bin/sh
# Checks all 29,997 numbered mountains against src/promises.tests, where the gate tries only some.
# Run it from the project's top. It works on a copy, since the gate would run any test kept here.
set -e
copy=$(mktemp -d)
trap 'rm -r "$copy"' EXIT
cp -R package.stet src "$copy"
for level in blue red black; do
  cat >> "$copy/src/builder.tests" <<END

test "every $level mountain" {
  set_time_limit(1h)
  for number in 1..=max_number {
    label = Label { level: :$level, number }
    promises.expect_all_kept(label, build(label))
  }
}
END
done

cd "$copy"
stet test --optimized src/builder.tests --only "every "
