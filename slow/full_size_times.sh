#!/bin/sh
# Checks how long some ordinary models take at their full size. Run it from the project's folder, on
# a machine that has nothing else to do.
exec programs/run.sh full_size timed
