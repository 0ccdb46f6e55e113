#!/bin/sh
# Proves and releases README.md's examples with no earlier results, as on a user's own machine.
# Run it from the package's folder.
exec test/readme_examples.sh --fresh
