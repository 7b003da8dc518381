#!/bin/sh
# Checks the widest line that a resolution can have. It needs 8 GiB of memory and about three minutes.
# Run it from the package's folder.
set -eu

test/hosts.sh
dist/wide 2147483647
