#!/bin/sh
# Makes every film that a link can name, to see that the maker never runs out of proposals.
# It takes a few minutes, so the gate leaves it out. Run it after changing how films are made.
set -eu
cd "$(dirname "$0")/.."

for length in short medium long; do
  film="make_film(Reel { length: :$length, number: each(1..=999) })"
  answer=$(stet eval site/src/film.stet --for 900s "film = $film; film.is_finished_by(film.solution)")
  echo "$length: $answer"
  case "$answer" in
    *"=> true (all 999 cases)"*) ;;
    *) exit 1 ;;
  esac
done
