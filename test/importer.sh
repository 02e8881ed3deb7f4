#!/bin/sh
# A program that says `must not panic` has to be able to use this package. It doesn't see all that
# our own proofs do, so this proves importer.stet in a new project.
. test/new_app.sh

sed 's,^import weekpaint,import local/weekpaint,' "$package/test/importer.stet" > src/main.stet
stet prove --thorough
