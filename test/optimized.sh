#!/bin/sh
# A plain `stet test` runs vector code a lane at a time. This gives the same towns, with their huge
# calls and extreme times, to the processor's real vector instructions.
set -e

stet test tests --optimized
