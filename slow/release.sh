#!/bin/sh
# Releases programs that import the package, as a newcomer would, and checks what each one prints.
# Each gets a new project and an empty cache. To try only some, give their names.

set -eu
package=$(cd "$(dirname "$0")/.." && pwd)
work=$(mktemp -d)
trap 'rm -rf "$work"' EXIT
trap 'exit 130' INT TERM

# Prints a program as its author would write it. readme_N is README.md's Nth example.
source_of() {
  case $1 in
    readme_*)
      awk -v wanted="${1#readme_}" '
        /^```/ { is_shown = /^```stet/ && ++seen == wanted; next }
        is_shown' "$package/README.md" ;;
    *) sed 's|^import flyby|import space/flyby|' "$package/slow/importers/$1.stet" ;;
  esac
}

answer_of() {
  case $1 in
    readme_1) echo '13 bytes, total 13179, beam 915' ;;
    readme_2)
      printf '%s\n' '1 bin at a rate of 26.0' '4,095 bins at a rate of 5.0' '14 bytes, beam 26' ;;
    readme_3) echo '13 bytes, 2 pools, watched 7' ;;
    flight) echo '13 bytes' ;;
    ground) echo 'total 1, dead total 1' ;;
    from_file) echo '8 bytes, counts [100, 200, 300, 400]' ;;
    ground_with_claim) echo '0' ;;
    every_claim) echo '300 of [100, 200, 300, 0]' ;;
  esac
}

# A proof that only just passes can be lost in another program. So ask for more than a release does:
# the short search is enough, and none of the program's claims is limited to what `main` passes.
is_proved_with_ease() {
  stet prove -v > verdicts || { grep -v ': proved' verdicts; return 1; }
  grep -q '^src/main.stet:[0-9]*: proved' verdicts && ! grep '^src/main.stet:.* only for ' verdicts
}

release() (
  export STET_CACHE="$work/$1.cache"
  stet new "$work/$1" tool empty &&
    cd "$work/$1" &&
    stet add "$package" space/flyby &&
    source_of "$1" > src/main.stet &&
    case $1 in
      from_file) cp "$package/slow/importers/job.json" . && stet needs src/main.stet --fix ;;
      every_claim) is_proved_with_ease ;;
    esac &&
    stet release -o out/program &&
    out/program > printed &&
    answer_of "$1" | diff - printed
)

[ $# -gt 0 ] || set -- readme_1 readme_2 readme_3 flight ground from_file ground_with_claim every_claim

status=0
for name; do
  start=$(date +%s)
  if release "$name" > "$work/log" 2>&1; then
    echo "$name: passed in $(($(date +%s) - start)) s"
  else
    cat "$work/log"
    echo "$name: FAILED"
    status=1
  fi
done

exit $status
