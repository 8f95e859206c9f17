#!/bin/sh
# Releases a tool for each of the package's calls, each with an empty cache. Run it from the
# project's top after changing a proof. It takes about ten minutes.
exec test/release.sh cold
