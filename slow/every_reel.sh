#!/bin/sh
# The gate makes every film in native code, but a player's are made by the page's JavaScript. This
# sees that all of those are the same films. It takes over a minute, so the gate leaves it out. Run
# it after changing how films are made, or moving to another version of Stet.
set -eu
cd "$(dirname "$0")/.."

stet test --js site/src/catalog.tests
