#!/bin/sh
# Runs each command on the longest string that's allowed, and imports ten years of 30,000 jars. Start
# it in an empty folder, with the built program in $PROGRAM. It takes most of a minute and 1.5 GB of
# memory, and far longer on a development build.
set -eu
tests=$(cd "$(dirname "$0")/../test" && pwd)
JARS=65535 sh "$tests/large.sh"
mkdir import
cd import
JARS=30000 sh "$tests/import.sh"
