#!/bin/sh
# Checks supplied orders on a cube of 31 points a side.
exec programs/run.sh dissection
