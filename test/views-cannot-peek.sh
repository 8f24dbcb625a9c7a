#!/bin/sh
# A view that could make a voyage from its number, try a made-up link or call the cat by itself could
# give him away. This adds such views to a copy of the page, and expects the limits in package.stet
# to refuse each.

copy=$(mktemp -d) || exit 1
trap 'rm -rf "$copy"' EXIT
mkdir "$copy/site"
cp package.stet "$copy"
cp -R site/src site/styles site/public site/style.css site/index.html "$copy/site"
page=$(cat site/src/app.stet)
cd "$copy" || exit 1

# The arguments are the view's imports, and the body of a function that gives away a secret.
expect_refused() {
  cat > site/src/panels/peek.stet <<END
$1

fn secret() -> Int {
$2
}

pub view Peek() {
  var told = 0

  <button on.click={@told = secret()}>"{@told}"</button>
}
END
  { echo 'import ./panels/peek { Peek }'; echo "$page"; } | sed 's|<Stage/>|& <Peek/>|' \
    > site/src/app.stet

  report=$(stet check 2>&1)
  if [ $? -eq 0 ] || ! echo "$report" | grep -q 'peek.stet.*may use'; then
    printf 'No limit refused this:\n%s\n\n%s\n' "$2" "$report"
    exit 1
  fi
}

expect_refused 'import ../rules/voyage { Voyage }' '  Voyage(1).stores[0].actual'

expect_refused 'import random
import ../rules/routine { plan_routines }
import ../rules/scheme { scheme }
import ../rules/stores { load_stores }' '  var rng = random.new(1)
  _ = load_stores(edit rng)
  loop {
    routines = plan_routines(edit rng)
    him = scheme(routines, edit rng) else continue
    return him.track.room_at(0).deck
  }'

expect_refused 'import ../state/game' '  if game.judge_link("made up") is :refused(_) { 0 } else { 1 }'

expect_refused 'import ../state/game' '  game.make(:ask_cat)
  game.paw_prints.size'
