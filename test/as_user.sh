#!/bin/sh
# Follows README in a new project that adds the package, as a user's would. There the package has
# only the grant that README names, and only its public names can be used.
set -eu
. test/support/refused.sh

HUGEPOOL=$(pwd)
folder=$(mktemp -d)
trap 'rm -rf "$folder"' EXIT
cd "$folder"

# Prints the first block of code in a language, under a heading of README.
block() {
  awk -v fence="\`\`\`$1" -v heading="## $2" '
    $0 == heading { is_found = 1 }
    is_inside && /^```$/ { exit }
    is_inside { print }
    is_found && $0 == fence { is_inside = 1 }
  ' "$HUGEPOOL/README.md"
}

# Prints what README says that it prints.
output() {
  awk -v heading="## $1" '
    $0 == heading { is_found = 1 }
    is_inside && /^[^ ]/ { exit }
    is_inside && /^    / { print substr($0, 5) }
    is_found && /^This prints:$/ { is_inside = 1 }
  ' "$HUGEPOOL/README.md"
}

# This makes the project, and goes into it.
eval "$(block sh 'Using it')" > /dev/null

for heading in 'Using it' 'Two hosts'; do
  block stet "$heading" > src/main.stet
  stet run src/main.stet > printed.txt
  output "$heading" | diff - printed.txt
done

# The first program prints the same with its host in another file.
block stet 'A host in its own file' > src/memory.stet
block stet 'Using it' | sed '
  /^shared type Memory/,/^}/d
  s|^import local/hugepool.*|&\nimport ./memory { Memory }|
  s|Memory {}|Memory.new()|
' > src/main.stet
stet run src/main.stet > printed.txt
output 'Using it' | diff - printed.txt

# These use the package as README tells a user's tests to.
for name in helpers.stet fake_host.tests other_pools.tests two_hosts.tests; do
  sed 's|^import hugepool|import local/hugepool|' "$HUGEPOOL/tests/$name" > "src/$name"
done

stet test src

cat > src/by_number.tests <<'END'
import local/hugepool { FakeHost, Page }

test "a page's number is no deed" {
  var host = FakeHost.new(4)
  host.release(Page(1))
}
END
expect_error type-mismatch "a page's number as a deed" stet check src/by_number.tests
