#!/bin/sh
# Follows README in a new project that adds the package, as a user's would. There the package has
# only the grant that README names, and only its public names can be used.
set -eu
. test/support/refused.sh

package=$(pwd)
project=$(mktemp -d)
trap 'rm -rf "$project"' EXIT
cd "$project"
stet new . tool empty > /dev/null
stet add "$package" local/hugepool > /dev/null
echo '  may use tasks' >> package.stet

# Prints the first program under a heading of README.
program() {
  awk -v heading="## $1" '
    $0 == heading { is_found = 1 }
    is_inside && /^```$/ { exit }
    is_inside { print }
    is_found && /^```stet$/ { is_inside = 1 }
  ' "$package/README.md"
}

# Prints what README says that it prints.
output() {
  awk -v heading="## $1" '
    $0 == heading { is_found = 1 }
    is_inside && /^[^ ]/ { exit }
    is_inside && /^    / { print substr($0, 5) }
    is_found && /^This prints:$/ { is_inside = 1 }
  ' "$package/README.md"
}

for heading in 'Using it' 'Two hosts'; do
  program "$heading" > src/main.stet
  stet run src/main.stet > printed.txt
  output "$heading" | diff - printed.txt
done

# The first program prints the same with its host in another file.
program 'A host in its own file' > src/memory.stet
program 'Using it' | sed '
  /^shared type Memory/,/^}/d
  s|^import local/hugepool.*|&\nimport ./memory { Memory }|
  s|Memory {}|Memory.new()|
' > src/main.stet
stet run src/main.stet > printed.txt
output 'Using it' | diff - printed.txt

# These use the package as README tells a user's tests to.
for name in helpers.stet fake_host.tests other_pools.tests two_hosts.tests; do
  sed 's|^import hugepool|import local/hugepool|' "$package/tests/$name" > "src/$name"
done

stet test src

cat > src/by_number.tests <<'END'
import local/hugepool { FakeHost, Page }

test "a page's number is no deed" {
  var host = FakeHost.new(4)
  host.release(Page(1))
}
END
expect_error type-mismatch "a page's number as a deed" stet check src/by_number.tests
