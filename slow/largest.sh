#!/bin/sh
# Runs each command on the longest string that's allowed. Start it in an empty folder, with the built
# program in $PROGRAM. It takes a second, but over a minute on a development build.
set -eu
JARS=65535 sh "$(dirname "$0")/../test/large.sh"
