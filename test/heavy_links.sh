#!/bin/sh
# Checks the fill of drawn models that have heavily linked unknowns.
exec programs/run.sh heavy_links
