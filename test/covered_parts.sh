#!/bin/sh
# A batch of 100,000 repairs takes seconds, wherever its rule has a long list of parts.
set -eu

stet build bench/covered_parts.stet -o tmp/covered_parts
tmp/covered_parts
